# Notes

## Open questions about the spec
None.

## Rules that must always hold
1. Every command gets exactly one outcome, even if the pipeline stops.
2. A reply only ever goes to the command that caused it. Canceling a command never shifts a reply onto
   another one.
3. Nothing is sent behind a mode-changing command until the user has taken its outcome, however it ends,
   and even if it was never sent. One that travels alone isn't sent until everything ahead of it is
   answered.
4. A reply that fits no expected shape stops the pipeline. Nothing more is sent or delivered on that
   connection.
5. A command that's reported as unsent was never sent, so it's safe to send it elsewhere.
6. A batch error skips the rest of its own batch. No error skips anything from the next synchronization
   point on, and an error at a synchronization point skips nothing.
7. Commands are sent in the order that they were submitted, and none is sent twice.
8. A batch error is the last reply that its command takes, whether or not that command is a
   synchronization point.
9. No shape that can be built has an error rule that another one overrides.
10. A cancel is refused for a mode change that has been sent, since only its answer says what mode the
    server is in. It's also refused for a synchronization point that hasn't been sent, since dropping
    that would join two batches.
11. A mode change that doesn't succeed doesn't stop the pipeline, since a refused DATA or AUTH is
    ordinary.

## Other rules
- Replies that come after the pipeline has stopped are dropped, even unsolicited ones.
- `reconnect` resubmits nothing, and keeps the events that haven't been taken. If one is a mode
  change's outcome, nothing is sent on the new connection until it's taken.
- Parts that came before a cancel are still delivered, ahead of the outcome.
- An abandoned command's answer still has to fit its shape, and its error still skips its batch.
