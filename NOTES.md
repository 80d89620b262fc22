# Notes

## Open questions about the spec
- **What does canceling a mode-changing command do once it's sent?** Swallowing its answer would leave
  the user in the wrong mode, such as plain text after STARTTLS. So the cancel is refused, and the
  command gets its real outcome.
- **What does canceling an unsent synchronization point do?** Dropping it would join two batches, so
  that an error in one skips the other. So that cancel is refused too.
- **When is a mode-changing command "answered"?** When the user has taken its outcome, and not when its
  last reply comes in, so that they can switch modes first. Being skipped, withdrawn or unsent counts
  too, since no answer will come. What's behind it then goes out in the old mode, unless the user
  disconnects. The alternative is to stop the pipeline whenever a mode change doesn't succeed.

## Rules that must always hold
1. Every command gets exactly one outcome, even if the pipeline stops.
2. A reply only ever goes to the command that caused it. Canceling a command never shifts a reply onto
   another one.
3. Nothing is sent behind a mode-changing command until the user has taken its outcome, even if it was
   never sent. One that travels alone isn't sent until everything ahead of it is answered.
4. A reply that fits no expected shape stops the pipeline. Nothing more is sent or delivered on that
   connection.
5. A command that's reported as unsent was never sent, so it's safe to send it elsewhere.
6. A batch error skips the rest of its own batch. No error skips anything from the next synchronization
   point on, and an error at a synchronization point skips nothing.
7. Commands are sent in the order that they were submitted, and none is sent twice.
8. A batch error is the last reply that its command takes, whether or not that command is a
   synchronization point.
9. No shape that can be built has an error rule that another one overrides.

## Other rules
- Replies that come after the pipeline has stopped are dropped, even unsolicited ones.
- `reconnect` resubmits nothing, and keeps the events that haven't been taken. If one is a mode
  change's outcome, nothing is sent on the new connection until it's taken.
- Parts that came before a cancel are still delivered, ahead of the outcome.
- An abandoned command's answer still has to fit its shape, and its error still skips its batch.
