# Notes

## Open questions
- **Is a direction cut off if it's still being spoken at its deadline?** Here it may finish. But it never begins or resumes at or after its deadline, so it expires as soon as something interrupts it.
- **Does a paused source keep holding others back?** Here it does, until it's over. A radio that a direction paused stays paused while a call interrupts that direction.
- **May a source play again after the user has stopped it?** Only if the event list starts it again, which counts as a new request and not as resuming.
- **Is a source that's sent to both seats one stream or two?** Here it's two. The front and the rear each pause, finish and expire it by themselves.

## Rules that must always hold
1. A source resumes only when every reason for pausing it has ended.
2. A source that I've stopped never comes back by itself.
3. Lowered volume returns exactly to my latest setting, even one that I made while it was lowered.
4. An expired direction is never played late.
5. Each silent source lists all that's holding it back, and it plays as soon as nothing is.
6. Sources never hold each other back in a circle, whatever the table says.
7. Saving never overwrites a change that someone else made to the file.

## Other rules
