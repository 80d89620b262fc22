# pipeline
This package helps you write a client that sends many commands without waiting for each answer. It's for
protocols that answer strictly in order and don't number their replies, such as SMTP, POP3, Redis and
PostgreSQL. It pairs each reply with the command that caused it, even when commands are canceled, batches
fail or the connection is lost.

You describe each command's answer, and classify each reply. The package says what can be sent, and what
became of each command. It does no input or output and keeps no timers, so it fits any transport.

Its main rules are [proved](#whats-proved), and the rest are [only tested](#whats-only-tested). Read its
[limits](#limits) before you rely on it.

## Getting started
Make a project, and add the package to it.
```sh
stet new app tool empty
cd app
stet add PATH/TO/THIS/FOLDER local/pipeline
```
Put this program in src/main.stet, and run it with `stet run`. It sends three commands, cancels the first,
and loses its connection before the third is answered.

```stet
import local/pipeline { Pipeline, Shape }

type Kind = value | end | error | notice

const lookup: Shape<Kind> = Shape<Kind>.many([:value], until: [:end]).or_error([:error])

fn main() {
  // The types are those of your commands, your kinds of reply and your replies.
  var line = Pipeline<Text, Kind, Text>.new(unsolicited: [:notice])
  slow = line.submit("get a", lookup)
  line.submit("get b", lookup)
  line.submit("get c", lookup)
  while line.next_to_send() is some(outgoing) { Console.print("write {outgoing.command}") }

  _ = line.cancel(slow)
  line.receive(:value, "a=1")  // This and the next are swallowed.
  line.receive(:end, "END")
  line.receive(:value, "b=2")
  line.receive(:end, "END")
  line.disconnect()

  while line.next_event() is some(event) {
    match event {
      :part(ticket, reply) => Console.print("part of #{ticket}: {reply}")
      :finished(finished) => Console.print("{finished.command}: {finished.outcome}")
      :unsolicited(reply) => Console.print("notice: {reply}")
      :unexpected(reply) => Console.print("stopped by {reply}")
    }
  }
}
```
It prints this:
```text
write get a
write get b
write get c
get a: abandoned
part of #1: b=2
get b: answered
get c: may_have_run
```
`submit` puts a command in *line*, with the *shape* of the answer that it expects, and returns a *ticket* that
names it. Each command ends with exactly one *outcome*, which you take as an event.

### The demo
[demo/main.stet](demo/main.stet) is a mail client to start from. To see it talk to a scripted server, run
`stet run demo/main.stet` in this folder. Its `Client.run` is the loop that a real program needs: it takes the
events, sends what can go, and only then waits for a reply. It writes a body only if that message's own MAIL
was accepted, and gives up the connection if it's asked for any other.
- It assumes that the server offers PIPELINING, which a real client has to check in EHLO's answer.
- It trusts a server that accepts MAIL to have dropped the old recipients, even if RSET was refused. A server
  that kept them would send them the new message too.
- `Client.run` gives up by returning, with the pipeline stopped. A real client must close its socket then.

## Calls
| Call | What it does |
|-|-|
| `submit(command, shape, travel, is_sync_point, tries)` | It puts a command in line, and returns its ticket. The last three arguments are optional. |
| `next_to_send()` | It returns a copy of the next command to write, if one can safely go. That now counts as sent, even if the write fails. |
| `receive(kind, reply)` | It takes in one reply. |
| `next_event()` | It returns the oldest part, outcome, unsolicited message or unexpected reply. |
| `cancel(ticket)` | It gives a command its outcome now, and returns `canceled`, `already_finished` or `refused`. |
| `cancel_batch(ticket)` | It does that for all that's left of the command's batch, or for none of it, with the same results. See "Canceling". |
| `disconnect()` | It stops the pipeline, and gives every command its outcome. |
| `reconnect()` | It does the same, and starts again for a new connection, with a new batch and no suspension. Old tickets stay harmless, which they wouldn't with a new pipeline. Take the old connection's events before you open the new one. |
| `suspend()`, `resume()` | They keep the batches that can safely go on a new connection, and then go on sending. Take the old connection's events between the two. See "Recovering from a lost connection". |
| `in_flight_count()` | It counts the commands in flight, including abandoned ones and silent ones behind another. It's 0 just when no reply is due. |
| `is_stopped`, `is_suspended` | These fields say whether the pipeline has stopped, and whether it's suspended. It's never both. |

**A ticket means something only to the pipeline that gave it out.** Every pipeline counts from 0, so another
one's ticket would cancel an unrelated command.

## Limits
Four limits are checked on every call, and breaking one is a panic:
- `tries` has to be at least 1.
- The count that's given to `Shape.exactly` has to be at least 1.
- `or_error` can't be used on a silent shape.
- `then` and `or_error` can't give one kind of error two different rules.

There's no limit on depth. To keep a window, send only while `in_flight_count()` is below it. You need
one if your writes block, or you and the server can both get stuck writing. If the server holds its
replies until a flush or a synchronization point, as PostgreSQL does, each window has to include one.

A command costs well under a microsecond on average, and about 380 bytes plus its own size while it's in line.
Memory follows the most commands that were waiting, in flight or had an event to take at one time, however
many were withdrawn.

**Each command in line has its own copy of its shape,** and those 380 bytes are for a small one. A million
commands whose shape has 200 kinds of error take about 2 GB. `exactly` adds about 60 bytes for each reply, and
more if it lists many kinds.

A repeated error rule costs nothing once the shape is built, but adding a rule searches those that it has, so
10,000 different kinds of error take about 0.1 s. Build a long shape from its start, as `shape.then(piece)`,
since `then` moves all of its argument's stages.

## Shapes
A shape says which kinds of reply make up one command's answer.

| Shape | The answer is | As for |
|-|-|-|
| `Shape.one(kinds)` | one reply | Redis GET |
| `Shape.many(parts, until: ends)` | any number of parts, and then an end | SMTP EHLO |
| `Shape.exactly(count, kinds)` | a known number of replies | Redis SUBSCRIBE |
| `Shape.silent()` | nothing, not even an error | PostgreSQL Flush |
| `first.then(second)` | one shape and then another | POP3 RETR, but see the trap below |
| `shape.or_error(kinds)` | or an error, which ends it | SMTP RCPT |
| `shape.or_error(kinds, :finishes_answer)` | or an error, and then the shape's last stage | PostgreSQL Query and Sync |
| `shape.or_error(kinds, :skips_batch)` | or an error, which ends it and skips the rest of its batch | PostgreSQL Execute |

A shape is one command's answer, so its errors apply to all of it, even if they were added before a
`then`. An error in `first` that ends the answer leaves out `second`. Submit two commands if the server
answers each half on its own.

A shape can have only one rule for each kind of error. `then` and `or_error` panic if they would give a
kind two different rules, however deep in a join the other one is. Different kinds can have different
rules, and a kind can be given the same rule again. If an error means different things at different
points in an answer, classify it as two kinds. The check is a loop, so `stet check` may warn of a
`slow-guard` where you build a shape outside a `const`.

A reply is tried against the oldest command in flight: as an end, as a part, and then as an error.
Failing that, it has to be of an unsolicited kind. Otherwise it stops the pipeline as a disconnection
would, and is reported after the outcomes as `unexpected`. Just after a command that travels alone, even an
unsolicited kind does that, as "Changing the mode" says.

### An answer that holds other people's text
**If you classify each line by how it starts, a mail's own text can answer the next command.** Say that POP3's
RETR is an ok or an error, and then `Shape.many([:text], until: [:dot])`. The error applies to the whole
answer, so a mail's line "-ERR quoted" fails the RETR, and its line "+OK quoted" begins the next one's answer.
Anyone who sends you mail can do that.

So list as parts all the kinds that a line of the text could be classified as, including errors and unsolicited
kinds. A reply is tried as a part before either of those. This RETR is right for any mail:

```stet
import local/pipeline { Pipeline, Shape }

type Kind = ok | error | text | dot

fn classify(line: Str) -> Kind {
  if line == "." { return :dot }
  if line.starts_with("+OK") { return :ok }
  if line.starts_with("-ERR") { :error } else { :text }
}

const status: Shape<Kind> = Shape<Kind>.one([:ok]).or_error([:error])

// Once the mail has begun, every line but the dot is part of it, however it starts.
const retr: Shape<Kind> = status.then(Shape.many([:text, :ok, :error], until: [:dot]))

fn main() {
  var pop = Pipeline<Text, Kind, Text>.new()
  for number in 1..=3 { pop.submit("RETR {number}", retr) }
  while pop.next_to_send() is some(outgoing) { Console.print("write {outgoing.command}") }

  for line in ["+OK", "-ERR quoted", "+OK quoted", ".", "-ERR no such message", "+OK", "hello", "."] {
    pop.receive(classify(line), line)
  }

  while pop.next_event() is some(event) {
    match event {
      :part(ticket, line) => Console.print("part of #{ticket}: {line}")
      :finished(finished) => match finished.outcome {
        :answered(line) | :failed(line) =>
          Console.print("{finished.command}: {finished.outcome} with {line}")
        else => Console.print("{finished.command}: {finished.outcome}")
      }
      :unsolicited(line) => Console.print("notice: {line}")
      :unexpected(line) => Console.print("stopped by {line}")
    }
  }
}
```
```text
write RETR 1
write RETR 2
write RETR 3
part of #0: +OK
part of #0: -ERR quoted
part of #0: +OK quoted
RETR 1: answered with .
RETR 2: failed with -ERR no such message
part of #2: +OK
part of #2: hello
RETR 3: answered with .
```
Split what you read only at CR LF, and classify each line just as it came. The server adds a dot to a mail's
line that begins with one, so remove that from the part afterward. Otherwise a mail could forge its own end.

## Outcomes
Each outcome comes with its ticket and its command, which you can submit again. It prints as its
name alone.

| Outcome | Did it run? | When |
|-|-|-|
| `answered(reply)` | yes | Its whole answer came. This is the last reply, and the others came as parts. |
| `failed(reply)` | it was tried | The server reported an error. This is the last reply, so an error that doesn't end the answer came as a part. |
| `unconfirmed` | unknown | It expects no reply, and has been sent, with nothing left ahead of it. |
| `skipped` | no | A command before it in its batch failed. |
| `withdrawn` | no | It was canceled before it was sent. |
| `abandoned` | unknown | It was canceled after it was sent. |
| `unsent` | no | The pipeline stopped or its batch was cut before it was sent, or before it was submitted. |
| `may_have_run` | unknown | It was sent, and the pipeline stopped or its batch was cut before its whole answer came. |

A command that was sent on an earlier connection may have run there. So it's `abandoned` where it would
be `withdrawn`, and `may_have_run` where it would be `unsent` or `skipped`. If it's `answered` or `failed`,
that's how its last try went. **So a `failed` command may have run on an earlier try,** and its outcome doesn't
show that.

## Changing the mode
Some commands change how the server reads what follows them. Submit such a command with `:alone` (STARTTLS), or
with `:last` if it may follow others (SMTP DATA).

Nothing is sent behind it until you've taken its outcome, so that's the time to switch modes, or to
disconnect if it failed. The same goes for one that's skipped, withdrawn or unsent: once you've taken
that outcome, the commands behind it go out in the old mode, unless you cancel them or disconnect.

If the server asks for more partway through, as DATA and AUTH do, put that prompt in the shape, and
write your response yourself when it comes as a part. Once a mode change is sent on this connection,
`cancel` and `cancel_batch` refuse it, and the way to give up is `disconnect`.

**From when a command that travels alone is `answered` or `unconfirmed` until you take that outcome, any
reply on the same connection stops the pipeline, and is reported as `unexpected`.** That includes an
unsolicited kind, since nobody can tell a forged message from a true one. The rule doesn't cover a command
that failed or that travels last, nor the new connection after `suspend` or `reconnect`.
- STARTTLS must travel alone to get this protection. Before you take its outcome, pass in every reply that
  you've already read, and throw away any bytes that are left over. A forged reply then stops the pipeline.
  If it stayed in your buffer, it would pass for an encrypted one.
- After any other command that travels alone, a true message would stop the pipeline needlessly. To avoid
  that, take all the events before you pass in each reply, as the demo does. Or submit the command with
  `:last`, if it may follow others.

## Batches
A batch is a run of commands that belong together, such as a transaction. It ends at its *synchronization
point*, which is a command that's submitted with `is_sync_point: true`. A `:skips_batch` error skips every
command up to that one, including those that you submit later. So end the failed batch before you retry its
commands.

If the synchronization point itself gets such an error, it fails with that reply, and nothing is
skipped. If your server still closes the answer after the error, use `:finishes_answer`. PostgreSQL's
Sync is `Shape.one([:ready]).or_error([:error], :finishes_answer)`.

## Canceling
`cancel` gives up on one command, and leaves the rest of its batch to run. It refuses a synchronization
point until that's sent on this connection, unless it's the only command that was submitted to its batch.

`cancel_batch` takes the ticket of any command that has no outcome, and gives up on all that's left of its
batch, oldest first, including the synchronization point. Each command is `withdrawn` if it was never
sent, and `abandoned` if it was. None is sent afterward, and the answers that are still due are swallowed.

```stet
import local/pipeline { Pipeline, Shape, Ticket }

type Kind = ok | error
type Line = Pipeline<Text, Kind, Text>

const simple: Shape<Kind> = Shape<Kind>.one([:ok]).or_error([:error])

// Returns the ticket of EXEC, which has no outcome for as long as the transaction is going.
fn submit_transaction(edit line: Line, command: Str) -> Ticket {
  line.submit("MULTI", simple)
  line.submit(command, simple)
  line.submit("EXEC", simple, is_sync_point: true)
}

fn main() {
  var line = Line.new()
  first = submit_transaction(edit line, "INCR a")
  second = submit_transaction(edit line, "INCR b")
  lookup = line.submit("GET c", simple, is_sync_point: true)
  if line.next_to_send() is some(outgoing) { Console.print("write {outgoing.command}") }

  Console.print("first: {line.cancel_batch(first)}")  // Its MULTI has gone out.
  Console.print("second: {line.cancel_batch(second)}")
  Console.print("lookup: {line.cancel(lookup)}")
  while line.next_to_send() is some(outgoing) { Console.print("write {outgoing.command}") }
  while line.next_event() is some(event) {
    if event is :finished(finished) { Console.print("{finished.command}: {finished.outcome}") }
  }
}
```
```text
write MULTI
first: refused
second: canceled
lookup: canceled
write INCR a
write EXEC
MULTI: withdrawn
INCR b: withdrawn
EXEC: withdrawn
GET c: withdrawn
```
- It's `refused` for a batch that's half sent: some of it has gone out on this connection, even if that's
  been answered, and its synchronization point is waiting. The server would take the next batch as the
  rest of this one. Let it run, or give up the connection. It's also refused while one of the batch's
  mode changes is in flight.
- It's `already_finished` if the ticket has its outcome, even if others in its batch don't. So keep the
  synchronization point's ticket.
- Nothing is taken back from the server, so a transaction whose EXEC has been sent may still run.
- It covers only what has been submitted. If the batch hasn't been ended, later commands join it as usual.
  So if its MULTI has gone out, end it with DISCARD.
- It works while the pipeline is suspended. It finds the batch by a binary search, so a short batch is
  quick to cancel in any line.

## Recovering from a lost connection
When the connection is lost, call `suspend` in place of `disconnect`. Each batch, with its
synchronization point, is then carried whole or cut whole. It's carried if each of its commands:
- has had no reply, not even a part,
- has no outcome, unless that's `withdrawn`, and
- has a try left.

A command's `tries` is how many times it may be sent, which is 1 by default. Give it more only if it's
safe to run again, even after the commands that followed it.

A carried command gets no event, and waits again with its ticket and its place. A cut batch's commands
end as at a disconnection. If you haven't submitted its synchronization point yet, what you submit up to
and including that one is `unsent` at once, even after you resume. That also goes for a batch that had already
failed.

**A line with no synchronization points is one endless batch.** Once any of its commands has had a reply,
suspending cuts all of it, and everything that you submit afterward is `unsent`, until that batch ends or
you reconnect. So submit a command that stands by itself, as most do in Redis, with
`is_sync_point: true`.

**WATCH must be in its transaction's batch.** If it's answered as a batch of its own, the transaction can be
carried without it, and then runs unwatched. A handshake can't restore that, since the key may have changed.

While the pipeline is suspended, nothing is sent and every reply is dropped, so do the handshake on a pipeline
of its own. That one counts its tickets from 0 too, so don't mix them with the main line's. You can still
submit, cancel and take events.

**Take the old connection's events before you call `resume`,** as for `reconnect`. Otherwise a prompt such as
DATA's 354 still comes as a part, and you would answer it on the new connection.

```stet
import local/pipeline { Pipeline, Shape }

type Kind = ok | error
type Line = Pipeline<Text, Kind, Text>

const simple: Shape<Kind> = Shape<Kind>.one([:ok]).or_error([:error])

fn write_all(edit line: Line) {
  while line.next_to_send() is some(outgoing) { Console.print("write {outgoing.command}") }
}

fn print_outcomes(edit line: Line) {
  while line.next_event() is some(event) {
    if event is :finished(finished) { Console.print("{finished.command}: {finished.outcome}") }
  }
}

// Returns whether the new connection is ready.
fn shake_hands() -> Bool {
  var handshake = Line.new()
  handshake.submit("AUTH secret", simple, :alone)
  write_all(edit handshake)
  handshake.receive(:ok, "OK")
  handshake.next_event() is some(:finished(finished)) and finished.outcome is :answered(_)
}

fn main() {
  var line = Line.new()
  line.submit("GET a", simple, is_sync_point: true, tries: 2)
  line.submit("MULTI", simple)
  line.submit("INCR b", simple)
  write_all(edit line)
  line.submit("EXEC", simple, is_sync_point: true)
  line.submit("INCR c", simple, is_sync_point: true)

  // The connection is lost. Close it, and throw away whatever is left in its buffers.
  line.suspend()
  print_outcomes(edit line)

  // Open a new one. If that fails, you can also stay suspended and try again.
  if shake_hands() { line.resume() } else { line.disconnect() }
  write_all(edit line)
  line.receive(:ok, "1")
  line.receive(:ok, "2")
  print_outcomes(edit line)
}
```
```text
write GET a
write MULTI
write INCR b
MULTI: may_have_run
INCR b: may_have_run
EXEC: unsent
write AUTH secret
write GET a
write INCR c
GET a: answered
INCR c: answered
```
- The handshake has to restore whatever the carried commands rely on, such as TLS, a login or the
  selected database. The commands that set those up on the old connection aren't sent again.
- A mode change that was cut holds what's behind it until you take its outcome. Those commands then go out
  without it, unless you cancel them or disconnect.
- Never pass in one of the old connection's replies after `resume`, since it would answer the wrong
  command.
- Canceling a carried command keeps it from being sent again, and the rest of its batch goes on. If `cancel`
  or `cancel_batch` makes it `abandoned`, the next suspension cuts what's left of the batch.
- A suspended pipeline has nothing to send and nothing in flight, so a loop like the demo's has to check
  `is_suspended` before it decides that the work is done.
- `disconnect`, `reconnect` and an unexpected reply end every command, whatever its tries.
- Suspending takes time for the commands that are in flight or that it cuts, and not for those that go on
  waiting. So it's quick in a line of any length.

## What's proved
These hold for any calls in any order.
- **Outcomes.** No command gets two. One that has none yet is still in line, and once the pipeline
  stops, every command has one. What's sent or given back with a ticket is the command that was
  submitted with it.
- **Replies.** One that fits goes to the oldest command in flight, once and unchanged, and never to
  another. If that command was canceled, it's swallowed.
- **Shapes.** The functions that build them, and each kind of error, do what "Shapes" says. A command
  is `answered` only if its answer reached its end with no error, and `failed` only if it had one. No shape
  gets past the check in `then` and `or_error` with a rule that another overrides.
- **Canceling** never shifts a reply onto another command. The outcome is `abandoned` if the command was
  ever sent, and `withdrawn` if it wasn't. A waiting synchronization point can't be canceled if any of
  its batch has been sent on this connection, or would be left to send.
- **Canceling a batch** gives one of those two outcomes to each of its commands that had none, and to no
  other, or else changes nothing. It's `refused` or `already_finished` in just the cases that "Canceling"
  lists.
- **Modes.** Nothing that was submitted after a mode change is sent until its outcome is taken, even if
  the mode change was never sent. Nothing is in flight ahead of a command that travels alone. Only
  those two rules and a suspension hold back the next command in line.
- **Forged replies.** From when a command that travels alone is `answered` or `unconfirmed` until that
  outcome is taken, any reply on the same connection stops the pipeline, and is delivered only as
  `unexpected`.
- **Other replies.** At any other time, one that doesn't fit is passed on as `unsolicited` if its kind was
  given to `new`. Any other stops the pipeline, and is reported after the outcomes as `unexpected`. No other
  reply stops it. A stopped or suspended pipeline sends nothing, and ignores replies.
- **Stopping** ends each command that had no outcome as `may_have_run` if it was ever sent, and as
  `unsent` if it wasn't. So does `reconnect`, which leaves nothing in line to take the new connection's replies.
  A command that's `unsent` or `withdrawn` is never sent.
- **Batches.** A batch's error skips every command before the next synchronization point, including
  those submitted later unless the batch is cut first, and no other command is ever `skipped`. It's the
  last reply that its command takes, even at a synchronization point, where it skips nothing. A
  synchronization point keeps its turn to be sent unless it's canceled, its batch is cut or the pipeline
  stops.
- **Sending.** On each connection, commands are sent in order, and none twice. None is sent more times
  than its tries, or after it has its outcome. Only a silent one is `unconfirmed`.
- **Suspending** carries or cuts all that's left of a batch together. Carried commands wait again, in their
  order and as they were submitted. Cut ones end as at a disconnection, and what's submitted to their
  batch later is `unsent`. A batch is cut if one of its commands in flight is abandoned or out of tries.
  Which other batches are cut is only tested, even for one that has had part of an answer.
- **Earlier connections.** A command that was sent and then carried is never `unsent`, `withdrawn` or
  `skipped`.
- **No stalls.** When it isn't suspended, and there's nothing to send, no event to take and nothing in
  flight, every outcome has been taken. The oldest command in flight is never a silent one.
- **No panics.** A pipeline's calls all return, and none fails an internal check. This leaves out
  breaking one of the four limits that "Limits" lists, such as `tries: 0`. It also leaves out running
  out of memory, of tickets (2^56), or of room for commands whose outcomes haven't been taken (2^32 - 1).

The proofs have limits of their own:
- The code is generic, and they're checked for sample types and not for yours. The samples have numbers
  or text as their commands and replies, and numbers or a variant as their kinds. "No panics" is checked for
  Int alone.
- They're about the package, and not your server. `skipped` means that a command didn't run only if
  the server really does skip a batch after that error.
- Nothing can check that your shapes are true to your server: if it leaves out an answer and the next
  one has the same shape, they can't be told apart.

## What's only tested
The tests compare the package with a plain model, play answers to generated shapes, and run it against a
simulated server that marks each reply with its cause. Only they show that:
- the outcomes match what such a server really ran, and no command is left waiting while it keeps
  answering
- suspending cuts each batch that has had a reply, or an outcome other than `withdrawn`, so that a new
  connection never gets the end of a batch without its start, or two batches as one
- suspending carries every batch that "Recovering from a lost connection" says it does
- `then` and `or_error` accept every set of rules that don't conflict
- outcomes that come together, as at a disconnection or when a batch is canceled, come oldest first
- `in_flight_count`, the defaults of optional arguments and the way that an outcome prints are right
- the demo delivers each body whole and to its own recipients, against a fake mail server, and never writes
  one whose MAIL wasn't accepted, against a server that accepts or refuses each step at random
- the examples above print what they show from a project that imports the package, and their RETR gets all
  of its own mail and no other, whatever the mail says
- a million commands can be in flight at once, and can be carried and answered within five seconds
- a million commands can be worked through within five seconds, with a suspension after every 100 answers,
  and suspending a long line stays quick whatever has been carried, canceled or cut in it
- half of 300,000 batches of three can be canceled, and the rest answered, within five seconds
- withdrawn commands don't pile up while the line can't move, and ten million take less than ten seconds and
  50 MB
- a shape of 100,000 pieces with the same error rule is built and answered within a second

## Working on the package
| Where | What's there |
|-|-|
| pipeline.stet | It has the public types, a pipeline's state, and the claims that hold between calls. |
| calls/ | Sending, receiving, canceling and recovering each have a file, with their helpers. |
| ledger.stet, batch.stet, shape.stet, events.stet, ticket_set.stet | These are the modules that a pipeline is built from. |
| terms.stet, calls/receiving_rules.stet, proved.stet | These are only for proofs. They check the code, so don't merge them with it. |
| tests/ | These are the ordinary tests, with the model and the simulated server. `stet test` runs them in a sandbox, where time is simulated. A private module's tests, and the demo's, are beside it. |
| test/ | These are whole programs, which measure real time and memory, and a script that runs this page's examples. They only run with `stet test --scripts`. |

A change has to pass `stet prove --thorough`, and then `stet test --thorough --scripts`. NOTES.md lists the rules
that must always hold.
