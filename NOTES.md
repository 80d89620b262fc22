# Notes

## Rules that must always hold
1. Every command gets exactly one outcome, even if the pipeline stops, and none is sent after it has one.
2. A reply only ever goes to the command that caused it. Canceling a command never shifts a reply onto
   another one.
3. Nothing is sent behind a mode-changing command until the user has taken its outcome, however it ends,
   and even if it was never sent. One that doesn't succeed doesn't stop the pipeline, since a refused DATA or
   AUTH is ordinary. One that travels alone isn't sent until everything ahead of it is answered.
4. A reply that fits no expected shape stops the pipeline, and is delivered as nothing but `unexpected`. So
   does any reply on the same connection, from when a command that travels alone is answered or unconfirmed
   until the user takes that outcome.
5. While the pipeline is stopped or suspended, nothing is sent or in flight, and every reply is dropped, even
   an unsolicited one.
6. A command that's reported as `unsent` was never sent, so it's safe to send it elsewhere. One that was sent
   on an earlier connection is never reported as `unsent`, `withdrawn` or `skipped`.
7. On each connection, commands are sent in the order that they were submitted, and none is sent twice.
   No command is sent more times than its tries.
8. A batch error is the last reply that its command takes. It skips the rest of its own batch, until that's
   stopped or cut, and nothing from the next synchronization point on. So an error at a synchronization point
   skips nothing.
9. No shape that can be built has an error rule that another one overrides.
10. Canceling never hides the server's mode, and never joins two batches. `cancel_batch` cancels all that's
    left of a batch or none of it, and touches no other batch. Neither call cancels a mode change that has been
    sent on this connection. A synchronization point that's waiting is refused by `cancel` unless it's the only
    command submitted to its batch. It's refused by `cancel_batch` if any of its batch has been sent on this
    connection, even a command that has its outcome.
11. Suspending never lets part of a batch go on without the rest, and never joins two batches. A batch is
    carried just if each of its commands has had no reply, has no outcome but `withdrawn`, and has a try
    left. Otherwise it's cut, along with whatever is submitted to it later.
12. The demo never writes a body for a message whose MAIL wasn't accepted. If it's asked for one, it writes
    nothing more, and gives up the connection.

## Other rules
- `reconnect` keeps the events that haven't been taken. If one is a mode change's outcome, nothing is sent on
  the new connection until it's taken.
- Parts that came before a cancel are still delivered, ahead of the outcome.
- An abandoned command's answer still has to fit its shape, and its error still skips its batch.
