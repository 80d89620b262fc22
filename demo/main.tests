import sim
import system { FakeStdout }
import tasks

fn printed() -> Text {
  var stdout = FakeStdout.new()
  with Console = edit stdout { main() }
  stdout.out.utf8_lossy()
}

test "a message's envelope goes out at once, and its body only when it's asked for" {
  expect printed().contains("C: RCPT TO:<nobody@example.com>\nC: DATA\nS: 250 reset\n")
  expect printed().contains("S: 354 go ahead\nC: Lunch at noon?\nC: .\nS: 250 queued\n")
  expect not printed().contains("Running late.")
}

test "an outcome prints without its reply" {
  expect printed().contains("    RCPT TO:<nobody@example.com>: failed\n")
  expect printed().contains("    DATA: answered\n")
}

test "the commands that were cut off are told apart" {
  expect printed().ends_with("    DATA: may_have_run\n    QUIT: unsent\n")
}

data Mail { recipients: List<Text>, lines: List<Text> }

// Follows RFC 5321, and keeps the mail that it accepts. It's too busy for the first few messages.
data MailServer {
  busy_for: Int = 0,
  replies: Deque<Text> = Deque(),
  envelope: Mail? = none,
  is_reading_body: Bool = false,
  delivered: List<Mail> = [],
}

MailServer is Connection {
  // Like many real servers, it takes a lone CR or LF for the end of a line.
  fn write_line(edit self, line: Line) {
    for piece in line.replace("\r\n", "\n").split_in(ascii_set("\r\n")) {
      if @is_reading_body { @read_body(piece) } else { @replies.push_back(@obey(piece)) }
    }
  }

  fn read_line(edit self) -> Text? { @replies.pop_front() }
}

fn MailServer.obey(edit self, command: Str) -> Text {
  if command == "RSET" {
    @envelope = none
  } else if command.starts_with("MAIL FROM:") {
    if @envelope is not none { return "503 nested MAIL" }
    @envelope = Mail { recipients: [], lines: [] }
  } else if command.strip_prefix("RCPT TO:<") is some(address) {
    edit mail = @envelope else return "503 need MAIL"
    mail.recipients.push(address.trim_suffix(">"))
  } else if command == "DATA" {
    if @envelope is none { return "503 need MAIL" }
    @busy_for -= 1
    @is_reading_body = @busy_for < 0
    return if @is_reading_body { "354 go ahead" } else { "451 try later" }
  } else {
    return "500 unknown command"
  }

  "250 ok"
}

fn MailServer.read_body(edit self, line: Str) {
  var mail = @envelope.take() else panic("DATA needs an envelope")
  if line == "." {
    @delivered.push(mail)
    @is_reading_body = false
    @replies.push_back("250 queued")
  } else {
    mail.lines.push(line.trim_prefix("."))
    @envelope = mail
  }
}

// Sends each body to its recipient, and returns what the server accepted.
fn deliver(messages: [(Text, Text)], busy_for: Int = 0) -> List<Mail> {
  var client = Client { smtp: Pipeline.new() }, server = MailServer { busy_for }
  for (recipient, body) in messages { client.submit_message([recipient], body) }
  with Connection = edit server, Console = FakeStdout.new() { client.run() }
  server.delivered
}

test "a refused message's recipients don't get the next message" {
  expect deliver([("bo@example.com", "Lunch?"), ("cy@example.com", "Secret")], busy_for: 1)
    == [Mail { recipients: ["cy@example.com"], lines: ["Secret"] }]
}

// Runs a client against these replies, and returns all that's printed.
fn transcript(take client: Client, replies: List<Text>) -> Text {
  var stdout = FakeStdout.new()
  with Console = edit stdout {
    with Connection = ScriptedServer { replies: Deque.of(replies) } { client.run() }
  }

  stdout.out.utf8_lossy()
}

fn greet_and_quit(replies: List<Text>) -> Text {
  var client = Client { smtp: Pipeline.new(unsolicited: [:closing]) }
  client.smtp.submit("EHLO", usual, :alone)
  client.smtp.submit("QUIT", usual)
  transcript(client, replies)
}

test "a notice that follows EHLO's answer is printed, and doesn't stop the client" {
  expect greet_and_quit(["250 ok", "421 closing"]).lines() == [
    "C: EHLO",
    "S: 250 ok",
    "    EHLO: answered",
    "C: QUIT",
    "S: 421 closing",
    "    the server says 421 closing",
    "    QUIT: may_have_run",
  ]
}

test "a reply that fits nothing stops the client, and is printed last" {
  expect greet_and_quit(["hello"]).lines()
    == ["C: EHLO", "S: hello", "    EHLO: may_have_run", "    QUIT: unsent", "    stopped by hello"]
}

// Sends "Lunch" to bo and "Secret" to cy, and then quits.
fn converse(replies: List<Text>) -> Text {
  var client = Client { smtp: Pipeline.new() }
  client.submit_message(["bo@example.com"], "Lunch")
  client.submit_message(["cy@example.com"], "Secret")
  client.smtp.submit("QUIT", usual, :last)
  transcript(client, replies)
}

// The server refuses the first DATA, and then the next RSET and MAIL, so it still has bo.
const keeps_recipients: List<Text> = ["250", "250", "250", "451", "451", "503", "250"]

test "it gives up if it's asked for the body of a message whose MAIL was refused" {
  expect converse(keeps_recipients + ["354", "250", "221"])
    .ends_with("S: 354\n    DATA: may_have_run\n    QUIT: unsent\n")
}

test "it goes on if that message's DATA is refused too" {
  expect converse(keeps_recipients + ["503", "221"])
    .ends_with("S: 503\n    DATA: failed\nC: QUIT\nS: 221\n    QUIT: answered\n")
}

type Few = Int where 0 <= it <= 5

test "each message that's accepted goes to its own recipient alone" (count: Few, busy_for: Few) {
  messages = List.filled_by(count, number => ("{number}@example.com", "for {number}"))
  expect deliver(messages, busy_for)
    == messages[min(busy_for, count)..].map(((recipient, body)) => Mail {
      recipients: [recipient],
      lines: [body],
    })
}

// What a server says to each step of one message, whatever it said to the steps before.
data Verdicts { reset: Bool, mail: Bool, recipients: List<Bool>, asks: Bool, queues: Bool }

fn Verdicts.replies(self) -> List<Text> {
  var codes =
    ([@reset, @mail] + @recipients).map(is_accepted => if is_accepted { 250 } else { 550 })
  codes.push(if @asks { 354 } else { 451 })
  if @asks {
    codes.push(if @queues { 250 } else { 554 })
  }

  codes.flat_map(code => ["{code}-more", "{code} end"])
}

data FaultyServer { replies: Deque<Text>, written: List<Text> = [] }

FaultyServer is Connection {
  fn write_line(edit self, line: Line) { @written.push(line) }

  fn read_line(edit self) -> Text? { @replies.pop_front() }
}

test "whatever a server says, a body is written just if its own MAIL was accepted" (
  messages: List<Verdicts>,
) {
  var client = Client { smtp: Pipeline.new() }
  for number, message in messages {
    client.submit_message(List.filled<Line>(message.recipients.size, "bo"), "body {number}")
  }

  var server = FaultyServer { replies: Deque.of(messages.flat_map(message => message.replies())) }
  with Connection = edit server, Console = FakeStdout.new() { client.run() }

  var expected = List<Text>()
  for number, message in messages {
    expected += ["RSET", "MAIL FROM:<ann@example.org>"]
    for _ in message.recipients { expected.push("RCPT TO:<bo>") }
    expected.push("DATA")
    if message.asks and not message.mail { break }
    if message.asks { expected += ["body {number}", "."] }
  }

  expect server.written == expected
  expect client.smtp.is_stopped == messages.any(message => message.asks and not message.mail)
}

test "a dot on a line of its own doesn't end the body" {
  expect deliver([("bo@example.com", "one\r\n.\r\n..two")])
    == [Mail { recipients: ["bo@example.com"], lines: ["one", ".", "..two"] }]
}

test "an address with a line break in it can't add a recipient" {
  sim.allow_panics(1)
  expect tasks.isolated(() => deliver([
    ("bo@example.com>\r\nRCPT TO:<eve@example.net", "Hi"),
  ])) fails tasks.StopReport { .. }
}

table Word | text: Str {
  dot      | "."
  command  | "RSET"
  space    | " "
}

table LineBreak | text: Str {
  crlf          | "\r\n"
  lf            | "\n"
  cr            | "\r"
}

test "any body arrives line for line, and so does the next message" (
  rows: List<List<Word>>,
  line_break: LineBreak,
) {
  lines = rows.map(words => words.map(word => word.text).join("")) + ["the end"]
  expect deliver([("bo@example.com", lines.join(line_break.text)), ("cy@example.com", "Hi")]) == [
    Mail { recipients: ["bo@example.com"], lines },
    Mail { recipients: ["cy@example.com"], lines: ["Hi"] },
  ]
}
