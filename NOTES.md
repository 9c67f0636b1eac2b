# Notes

## Open questions
None.

## Rules that must always hold
1. A source resumes only when every reason for pausing it has ended.
2. A source that I've stopped never comes back by itself, not even by a repeat.
3. Lowered volume returns exactly to my latest setting, even one that I made while it was lowered.
4. An expired direction is never played late.
5. Each silent source lists all that's holding it back, and it plays as soon as nothing is.
6. Sources never hold each other back in a circle, whatever the table says.
7. Saving never overwrites a change that someone else made to the file.
8. A waiting source that gives way never begins ahead of a free one that doesn't.
9. Sources of one kind begin in the order of their requests.
10. Adding or removing comments, blank lines or expectations never moves my place at a reload.
11. From its timeout on, a source is never heard, and never holds back or lowers another.
12. A source that's cut never comes back unless it's started again, by a line or a repeat, and one that hasn't begun is never cut.
13. One line never makes more than `times` requests, and however long one is held up, the later ones keep their times.
14. Without `every`, a scenario has just the steps that it would have if chimes couldn't repeat.
15. No scenario passes, or is said to be mended, if it ends with a direction or chime that has begun, has no length and is still there.
16. A chime whose repeats I've stopped shows as stopped in those seats, and is silent there, until a line starts it again.

## Other rules
- Lines with the same time happen in the file's order, after any source that finishes, expires or times out at that time, and then any repeats. So a call that ends exactly at a direction's deadline doesn't let it through.
- At one moment, sources first finish and expire, then time out, and then waiting ones begin. That's one step.
- A waiting source is *free* if nothing that has begun holds it back. A free source *gives way* if another free source's kind pauses its kind, while its own kind neither pauses nor queues the other's. Here `cut` counts as `pause`.
- In each of the seats, the earliest request among the free sources that don't give way begins. If they all give way, the earliest of them all does. That's decided afresh after each one begins, until none is free. So a source can still begin and be paused or cut in one step, as when two kinds pause each other.
- If two kinds cut each other, and a source of each is freed at once, the earlier begins and is cut in that step. Left waiting, it would come back later, which `cut` is there to prevent.
- Two lines with the same time are two steps, so nothing gives way to a source that hasn't been started yet.
- A source that's left waiting keeps its place in the queue, its length and its deadline, and affects nobody.
- A source whose volume is 0 has its usual effect, and lists that setting as a reason for its silence.
- If several sources lower one, the deepest counts. The lowered volume is rounded up.
- If both the table and `within` give an expiry, the earlier counts.
- A direction, like any source, may finish if it's being played at its deadline. It never begins or resumes from then on, so it expires as soon as something interrupts it, even by a `cut`.
- A `cut` cell ends each source that it would pause, even one that's paused already. One that hasn't begun just waits. The panel names the first source that cut it, even if that's over too.
- A timeout runs from when the source began, even while it's paused or lowered. A source whose kind has one isn't said to last until it's ended.
- A paused source keeps holding others back until it's over, and resumes where it left off.
- A new `start` plays a source that was stopped or cut. It's a new request, with a new timeout, and doesn't count as resuming.
- `both` is two streams. The front and the rear each pause, finish, expire and cut theirs by themselves.
- About a thousand sources at once is plenty. There's no limit, though more are slow (see README.md).
- Starting a source that's already there starts it over, at the back of the queue. Ending or stopping one that's over leaves its status as it was, unless that's a `stop` that drops a repeat in those seats.
- A repeat is a new `start` of its chime, and one step, even for `both`. Several at one time go in the order of their lines.
- An `end`, a `stop` or a new `start` of any kind drops that name's later repeats, in just the seats that it names. One that's due at that very time has already happened.
- Ending, stopping or expecting a name that no earlier line starts in those seats is a mistake in the file. `both` is accepted for ending or stopping a source that's only in one.
- A replay runs on after its last line, until nothing is due to finish, expire, time out or repeat. The clock ends after some 36,000 years, which only hundreds of huge timeouts in a row can reach, and nothing is due after that.
- After the last step, a direction or chime is *stuck* if it has begun, is still there and has no length, whether or not it holds anybody. That's a failure of the last step, once for each of the seats.
- Failures list the unmet expectations, and then the stuck sources, front first. Those, and all that each holds, go in the order of their requests. The Replay screen gives only a step's first failure, in at most three lines.
- Edits *break* a scenario if an expectation fails or a source is stuck that didn't or wasn't before, in those seats. They only *mend* it if nothing fails or is stuck. Otherwise they change it from the first step whose statuses differ, if there is one.
- An expectation isn't a step. It's shown with the last step before it.
- Times and lengths are in whole milliseconds. Each is at most a hundred years, and so is the total of a scenario's lengths. Those limits count the time and the length of every repeat, even one that a later line drops. A share is from 1% to 99%.
- Lines end with LF or CR LF. A CR in the middle of a line is a mistake in the file.
- A scenario is shown by its file's name, or by its whole path if another has that name too. In the list, names have all the room that the other two columns don't need. One that's too long, there or in a panel's title, loses its middle to a `…`, and keeps about as much of each end.
- A mistake in any file stops the program from starting, with the file, the line and exit code 1. At a reload, what was loaded before is kept.
- A reload keeps me on the same step if it still happens at that time, and otherwise goes to the last step at or before that time. A line is the same if its time, seats and whole event are, and identical lines go by count. A step at which sources finish, expire or time out is the same if any of them still does so then. A repeat is the same if that name still repeats then in any of those seats, even if its line has been edited.
- A file may be a pipe, or standard input, even if that's redirected by `<`. It's read once, kept at a reload, and can't be saved or pinned.
- Saving the rules changes only the edited cells, and keeps comments. It adds the `timeout` column only if some timeout is set, and never removes it. A reload keeps unsaved edits, cell by cell. If someone else has changed the same cell, their value is kept, and the notice names the cell.
- `p` saves at once, and pins every source that the panels list, even one that's over, under the rules as edited. It refuses a step at which an expectation fails or a source is stuck. It also refuses one that a repeat follows at the same time, since an expectation would be judged after that repeat.
- `q` asks before it discards edits. Ctrl-C and signals don't.
