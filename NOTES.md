# Notes

## Open questions
- **Is a direction cut off if it's still being spoken at its deadline?** Here it may finish. But it never begins or resumes at or after its deadline, so it expires as soon as something interrupts it. That leaves a way to lose the radio, even with `expires 10s`: a direction that nothing ends resumes after a 5-second call, and holds the radio for good. Cutting it off at its deadline would mend that, but would cut long directions short.
- **Does a paused source keep holding others back?** Here it does, until it's over. A radio that a direction paused stays paused while a call interrupts that direction.
- **Does that go for a source that has never been heard?** Here it does, if it took the speakers and lost them in the same step. A direction that's waiting when one call gives way to the next counts as paused, and holds chimes back until it expires. It could stay waiting instead.
- **May a source play again after the user has stopped it?** Only if the event list starts it again, which counts as a new request and not as resuming.
- **Is a source that's sent to both seats one stream or two?** Here it's two. The front and the rear each pause, finish and expire it by themselves.
- **Can thousands of sources be there at once?** Here a replay is built for up to about a thousand, and beyond that its time and memory grow with the square of their number (see README.md). More would need a different design, or a limit.

## Rules that must always hold
1. A source resumes only when every reason for pausing it has ended.
2. A source that I've stopped never comes back by itself.
3. Lowered volume returns exactly to my latest setting, even one that I made while it was lowered.
4. An expired direction is never played late.
5. Each silent source lists all that's holding it back, and it plays as soon as nothing is.
6. Sources never hold each other back in a circle, whatever the table says.
7. Saving never overwrites a change that someone else made to the file.

## Other rules
- Lines with the same time happen in the file's order, after any source that finishes or expires at that time. So a call that ends exactly at a direction's deadline doesn't let it through.
- Waiting sources are tried in the order of their requests, and one that's still held doesn't block those behind it. A source can take the speakers and be paused by the next in the same step.
- A waiting source has no effect on others. A source whose volume is 0 has its usual effect, and lists that setting as a reason for its silence.
- If several sources lower one, the deepest counts. The lowered volume is rounded up.
- If both the table and `within` give an expiry, the earlier counts.
- A paused source resumes where it left off.
- Starting a source that's already there starts it over, at the back of the queue. Ending or stopping one that's over does nothing.
- Ending, stopping or expecting a name that no earlier line starts in those seats is a mistake in the file. `both` is accepted for ending or stopping a source that's only in one.
- A replay runs on after its last line, until nothing is due to finish or expire.
- An expectation isn't a step. It's shown with the last step before it.
- Times and lengths are in whole milliseconds. Each is at most a hundred years, and so is the total of a scenario's lengths. A share is from 1% to 99%.
- Lines end with LF or CR LF. A CR in the middle of a line is a mistake in the file.
- A scenario is shown by its file's name, or by its whole path if another has that name too.
- A mistake in any file stops the program from starting, with the file, the line and exit code 1. At a reload, what was loaded before is kept.
- A file may be a pipe. It's read once, kept at a reload, and can't be saved or pinned.
- Saving the rules changes only the edited cells, and keeps comments. A reload keeps unsaved edits, cell by cell. If someone else has changed the same cell, their value is kept, and the notice names the cell.
- `p` saves at once, and pins every source that the panels list, even one that's over, under the rules as edited. It refuses a step at which an expectation fails.
- `q` asks before it discards edits. Ctrl-C and signals don't.
