# Notes

## Rules that must always hold
1. A silent source lists all that's holding it back. It plays as soon as every one of those reasons has ended, and never before.
2. A source that I've stopped never comes back by itself, not even by a repeat. It shows as stopped in those seats until a line starts it again, and so does a chime whose repeats I've stopped.
3. Lowered volume returns exactly to my latest setting, even one that I made while it was lowered.
4. An expired direction is never played late.
5. Sources never hold each other back in a circle, whatever the table says.
6. Nothing jumps the queue. Sources of one kind begin in the order of their requests, and one that gives way never begins ahead of a free one that doesn't.
7. From its timeout on, a source is never heard, and never holds back or lowers another.
8. A source that's cut never comes back unless it's started again, by a line or a repeat, and one that hasn't begun is never cut.
9. One line never makes more than `times` requests, and however long one is held up, the later ones keep their times.
10. No scenario passes, or is said to be mended, if it ends with a direction or chime that has begun, has no length and is still there.
11. Saving never overwrites a change that someone else made to the file.
12. Adding or removing comments, blank lines or expectations never moves my place at a reload.

## Other rules
These are the ones that neither SPEC.md nor README.md gives.

### Playing
- At one moment, sources first finish and expire, then time out, and then waiting ones begin. That's one step, and it comes before any line with that time. So a call that ends exactly at a direction's deadline doesn't let it through.
- Lines with the same time are separate steps, in the file's order, so nothing gives way to a source that hasn't been started yet.
- Who begins next is decided afresh after each source begins, until none is free. So if two kinds pause or cut each other, and a source of each is freed at once, the earlier begins and is paused or cut in that step. Left waiting, it would come back later, which `cut` is there to prevent.
- A source that's left waiting keeps its place in the queue, its length and its deadline, and affects nobody. A paused one resumes where it left off.
- The clock ends after some 36,000 years, which only hundreds of huge timeouts in a row can reach. Nothing is due after that.

### On the screen
- A source whose volume is 0 lists that setting as a reason for its silence.
- The panel names the first source that cut another, even if that's over too.
- A source whose kind has a timeout isn't said to last until it's ended.
- An expectation isn't a step. It's shown with the last step before it.
- Failures list the unmet expectations, and then the stuck sources, once for each of the seats and front first. Those, and all that each holds, go in the order of their requests. The Replay screen gives only a step's first failure, in at most three lines.
- Edits *break* a scenario if an expectation fails or a source is stuck that didn't or wasn't before, in those seats. If they neither break nor mend it, they change it from the first step whose statuses differ, if there is one.
- A scenario is shown by its file's name, or by its whole path if another has that name too. In the list, names have all the room that the other two columns don't need. One that's too long, there or in a panel's title, loses its middle to a `…`, and keeps about as much of each end.

### Files
- Lines end with LF or CR LF. A CR in the middle of a line is a mistake in the file.
- It's also a mistake to end, stop or expect a name that no earlier line starts in those seats. But `both` is accepted for ending or stopping a source that's only in one.
- A mistake in any file stops the program from starting, with the file, the line and exit code 1. At a reload, what was loaded before is kept.
- A reload keeps me on the same step if it still happens at that time, and otherwise goes to the last step at or before that time. A line is the same if its time, seats and whole event are, and identical lines go by count. A step at which sources finish, expire or time out is the same if any of them still does so then. A repeat is the same if that name still repeats then in any of those seats, even if its line has been edited.
- A reload keeps unsaved edits, cell by cell. If someone else has changed the same cell, their value is kept, and the notice names the cell.
- Saving the rules changes only the edited cells, and keeps comments. It never removes the `timeout` column.
- `p` pins every source that the panels list, even one that's over.
- A signal quits without asking, and discards edits.
