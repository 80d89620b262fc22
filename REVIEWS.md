# Reviews

## 2027-01-07, after `cancel_batch` was added
From a project that imports the package, I tried canceling before, during and after a send, an error, a
suspension and a reconnection, tickets that were never given out, silent synchronization points and mode
changes, and lines of up to a million commands with up to ten million calls. I also ran 40,000 short runs
with uneven mixes of calls against the tests' model, and gave the demo empty, dotted and non-ASCII bodies.
No reply went to the wrong command, and no outcome was lost, repeated or untrue.

### Bug
**A long line takes minutes to work through if its connection keeps dropping.**
- Input: submit 1,000,000 commands, each with `Shape.one([:ok]).or_error([:error])`, `is_sync_point: true`
  and `tries: 3`. Keep 16 in flight, and answer each with `ok` and take its event. After every 100 answers,
  call `suspend` and `resume`, as for a server that closes each connection after 100 requests.
- Right answer: all are answered within seconds. Each drop touches only the 15 commands in flight, and the
  same line takes 0.4 s with no drops. README.md sets no limit on depth, says that a command costs well
  under a microsecond, and names no cost for suspending.
- What it did: the answers were right, but a build by `stet build` took **360 s**, with no input or output.
  The time grows with the square of the line: 0.4 s for 50,000 commands, 1.7 s for 100,000 and 9.7 s for
  200,000. A million with a drop after every 1,000 answers took 32 s.

### For the owner to decide
I saw each of these. All but the last are as README.md or NOTES.md says, but could hurt a user.
1. **Commands go out behind a mode change that didn't happen.** Submit STARTTLS and AUTH, and have STARTTLS
   fail. Once its outcome is taken, AUTH is sent, in the clear. Likewise, with `SELECT 9` in flight and
   FLUSHDB in the next batch, `suspend` cuts SELECT, and FLUSHDB goes out on the new connection without it.
   A loop that only logs outcomes, as the demo's does, won't stop either.
2. **A carried batch loses what an earlier batch set up.** `WATCH k` is answered as a batch of its own, and
   [MULTI, SET k, EXEC] is waiting at a suspension. It goes out unwatched, with no event, even with one try.
   A handshake can't restore this, since `k` may have changed in between. WATCH has to be in the same batch.
3. **Canceling an unended batch can leave its transaction open.** MULTI and `DECR a` are sent, and `INCR b`
   is waiting. `cancel_batch` says `canceled`. Unless the user sends DISCARD, the next transaction's commands
   go out inside this one, and its EXEC runs `DECR a` without `INCR b`.
4. **A half-sent transaction can't be given up.** With MULTI sent and EXEC waiting, `cancel_batch` is
   `refused`, and EXEC goes out, which is what the ticket complained of. This is NOTES.md's open question.
5. **With no synchronization points, which is `submit`'s default, the line doesn't recover.** After one
   answer, `suspend` and `resume`, every new command is `unsent`. Submitting it again gives the same.
6. **`failed` can hide a try that worked.** A command with two tries is sent, carried, and gets an error the
   second time. Its outcome doesn't show that it was sent before.
7. **Withdrawn commands keep their memory while the line can't move.** Submitting and canceling ten million
   commands, and taking each outcome, used 2 GB while the pipeline was suspended, and the same behind a mode
   change that hadn't been answered. That's about 200 bytes for each caller that times out in an outage.
