# Reviews

## 2027-01-07, after `cancel_batch` was added
From a project that imports the package, I tried canceling before, during and after a send, an error, a
suspension and a reconnection, tickets that were never given out, silent synchronization points and mode
changes, and lines of up to a million commands with up to ten million calls. I also ran 40,000 short runs
with uneven mixes of calls against the tests' model, and gave the demo empty, dotted and non-ASCII bodies.
No reply went to the wrong command, and no outcome was lost, repeated or untrue.

### Bug
**A long line takes minutes to work through if its connection keeps dropping.**
- Input: submit 1,000,000 commands, each with `Shape.one([:ok]).or_error([:error])`, `is_sync_point: true`
  and `tries: 3`. Keep 16 in flight, and answer each with `ok` and take its event. After every 100 answers,
  call `suspend` and `resume`, as for a server that closes each connection after 100 requests.
- Right answer: all are answered within seconds. Each drop touches only the 15 commands in flight, and the
  same line takes 0.4 s with no drops. README.md sets no limit on depth, says that a command costs well
  under a microsecond, and names no cost for suspending.
- What it did: the answers were right, but a build by `stet build` took **360 s**, with no input or output.
  The time grows with the square of the line: 0.4 s for 50,000 commands, 1.7 s for 100,000 and 9.7 s for
  200,000. A million with a drop after every 1,000 answers took 32 s.

### For the owner to decide
I saw each of these. All but the last are as README.md or NOTES.md says, but could hurt a user.
1. **Commands go out behind a mode change that didn't happen.** Submit STARTTLS and AUTH, and have STARTTLS
   fail. Once its outcome is taken, AUTH is sent, in the clear. Likewise, with `SELECT 9` in flight and
   FLUSHDB in the next batch, `suspend` cuts SELECT, and FLUSHDB goes out on the new connection without it.
   A loop that only logs outcomes, as the demo's does, won't stop either.
2. **A carried batch loses what an earlier batch set up.** `WATCH k` is answered as a batch of its own, and
   [MULTI, SET k, EXEC] is waiting at a suspension. It goes out unwatched, with no event, even with one try.
   A handshake can't restore this, since `k` may have changed in between. WATCH has to be in the same batch.
3. **Canceling an unended batch can leave its transaction open.** MULTI and `DECR a` are sent, and `INCR b`
   is waiting. `cancel_batch` says `canceled`. Unless the user sends DISCARD, the next transaction's commands
   go out inside this one, and its EXEC runs `DECR a` without `INCR b`.
4. **A half-sent transaction can't be given up.** With MULTI sent and EXEC waiting, `cancel_batch` is
   `refused`, and EXEC goes out, which is what the ticket complained of. This is NOTES.md's open question.
5. **With no synchronization points, which is `submit`'s default, the line doesn't recover.** After one
   answer, `suspend` and `resume`, every new command is `unsent`. Submitting it again gives the same.
6. **`failed` can hide a try that worked.** A command with two tries is sent, carried, and gets an error the
   second time. Its outcome doesn't show that it was sent before.
7. **Withdrawn commands keep their memory while the line can't move.** Submitting and canceling ten million
   commands, and taking each outcome, used 2 GB while the pipeline was suspended, and the same behind a mode
   change that hadn't been answered. That's about 200 bytes for each caller that times out in an outage.

## 2027-01-07, a second look at the same code
I looked where the review above didn't: at shapes, the user's own types, real protocols' traffic, and other
costs. Its bug and its seven points still stand, since the code hasn't changed.
- I wrote a new model of README.md and NOTES.md, and compared every result and event with an importing
  program's, over 60,000 runs and 7.6 million calls. The shapes were joined at random, with kinds that were
  at once parts, ends, errors and unsolicited, and with empty lists and the largest tries. None differed.
- Floats with NaN, optionals, empty records, sets and trees worked as commands, kinds or replies, as did a
  reply that can't be copied. `stet release` passed for the package and an importer, and so did
  `stet prove deps`.
- Nothing was slow among a million mode changes, failed commands or silent ones, a million reconnections or
  suspensions of a short line that had been long, and commands of 50 MB. Fifty million commands through a
  window of 16 took 6 s and 13 MB.
- I gave the demo multiline, blank, non-ASCII, repeated and missing replies, no recipients, and bodies that
  look like replies. I used no real server.

### Bug
**A reply that's forged behind STARTTLS doesn't stop the pipeline if it's of an unsolicited kind.**
- Input: make a pipeline with `unsolicited: [:untagged]`, as for IMAP. Submit STARTTLS with `:alone`, and then
  LOGIN, each with `Shape.one([:ok]).or_error([:error])`, and send. As "Changing the mode" in README.md says
  to, pass in all that was read in the clear before taking any event: `receive(:ok, "OK begin TLS")`, and then
  an attacker's `receive(:untagged, "* OK [ALERT] forged")`.
- Right answer: that section says "A forged reply then stops the pipeline", with no exception, and a user
  relies on it to keep injected text out of an encrypted session.
- What it did: `is_stopped` stayed false, and LOGIN was sent. The forged line came as `unsolicited` *after*
  STARTTLS's outcome, which is when the user starts TLS, so it looks just like a message that came encrypted.
  It answered no command. "Shapes" and "Other replies" in README.md do say that such a kind is passed on, so
  the page contradicts itself.

### For the owner to decide
I saw each of these. They're numbered on from the list above.

8. **A mail's own text can answer the next command.** Build RETR as README.md's table suggests:
   `Shape.one([:ok]).or_error([:error]).then(Shape.many([:line], until: [:dot]))`, and classify each line by
   how it starts. Send two, and let the first mail have a line `-ERR quoted` and then `+OK quoted`. RETR 1 is
   `failed`, and RETR 2 is `answered` with the rest of mail 1, before the pipeline stops. Listing `:ok` and
   `:error` as parts too gives the right answers. README.md doesn't mention that, and no call tells a
   classifier which stage is due.
9. **The demo can send a message to the last one's recipients.** If DATA is refused, and the server then
   answers the next RSET with 451 and keeps its envelope, the demo writes the body though RSET and MAIL both
   failed. "Secret", for cy alone, went to bo and cy. RFC 5321 says that RSET must succeed, so this takes a
   faulty server, but the demo is offered as a client to start from.
10. **One pipeline's ticket cancels another's command.** README.md has the handshake run on a second pipeline
    of the same type, and both count from 0. Giving AUTH's ticket to the main line's `cancel` returned
    `canceled`, and withdrew an unrelated SET.
11. **A prompt can outlive its connection.** If DATA's 354 hasn't been taken at `suspend`, it still comes as a
    part after `resume`, ahead of `may_have_run`. A loop that answers prompts would write the body on the new
    connection, as commands. README.md says to take the old events first for `reconnect`, but for `suspend`
    only its example does so.
12. **A shape with many kinds costs far more memory than README.md says.** A million commands that share one
    shape, with the codes 400 to 599 as its errors, took 2.3 GB, where it says about 380 bytes each.
    `Shape.exactly(1_000_000, kinds)` with 100 kinds took 840 MB, where it says about 60 bytes a reply.
