# Notes

## Open questions about the spec
None.

## Rules that must always hold
1. Every command gets exactly one outcome, even if the pipeline stops, and none is sent after it has one.
2. A reply only ever goes to the command that caused it. Canceling a command never shifts a reply onto
   another one.
3. Nothing is sent behind a mode-changing command until the user has taken its outcome, however it ends,
   and even if it was never sent. One that travels alone isn't sent until everything ahead of it is
   answered.
4. A reply that fits no expected shape stops the pipeline. Nothing more is sent or delivered on that
   connection.
5. A command that's reported as unsent was never sent, so it's safe to send it elsewhere.
6. A batch error skips the rest of its own batch, until that's stopped or cut. No error skips anything
   from the next synchronization point on, and an error at a synchronization point skips nothing.
7. On each connection, commands are sent in the order that they were submitted, and none is sent twice.
   No command is sent more times than its tries.
8. A batch error is the last reply that its command takes, whether or not that command is a
   synchronization point.
9. No shape that can be built has an error rule that another one overrides.
10. A single cancel is refused for a mode change that has been sent on this connection, since only its
    answer says what mode the server is in. It's also refused for a synchronization point that hasn't been,
    since dropping that would join two batches, unless it's the only command submitted to its batch.
11. A mode change that doesn't succeed doesn't stop the pipeline, since a refused DATA or AUTH is
    ordinary.
12. Suspending never lets part of a batch go on without the rest, and never joins two batches. A batch is
    carried just if each of its commands has had no reply, has no outcome but `withdrawn`, and has a try
    left. Otherwise it's cut, along with whatever is submitted to it later.
13. A command that was sent on an earlier connection is never reported as `unsent`, `withdrawn` or
    `skipped`.
14. While the pipeline is suspended, nothing is sent or in flight, and every reply is dropped.
15. `cancel_batch` cancels all that's left of a batch, or none of it, and touches no other batch. It's
    refused if what's left has a mode change that has been sent on this connection. It's also refused if
    the synchronization point is waiting and any of the batch has been sent on this connection, even a
    command that has its outcome, since dropping it would join two batches.
16. From when a command that travels alone is answered or unconfirmed until the user takes that outcome, any
    reply on the same connection stops the pipeline, and is delivered as nothing but `unexpected`.
17. The demo never writes a body for a message whose MAIL wasn't accepted. If it's asked for one, it writes
    nothing more, and gives up the connection.

## Other rules
- Replies that come after the pipeline has stopped are dropped, even unsolicited ones.
- `reconnect` resubmits nothing, and keeps the events that haven't been taken. If one is a mode
  change's outcome, nothing is sent on the new connection until it's taken.
- Parts that came before a cancel are still delivered, ahead of the outcome.
- An abandoned command's answer still has to fit its shape, and its error still skips its batch.
- Suspending cuts a batch that has already failed, so what's submitted to it later is `unsent` and not
  `skipped`, and that includes its synchronization point.
- Once a carried command has been canceled, alone or with its batch, the next suspension cuts what's left of
  that batch. That doesn't go for one that was never sent, which is `withdrawn`.
