# Reviews
The bug below is fixed, and the owner has settled all eight questions. README.md has the answers.

## 2027-01-08, at 7cdcea4
**No bug found.** All of this was tried on the built program, in a terminal:
- 3,000 random scenarios under 150 random tables, against a new model. They had ties, repeats, cuts, timeouts and restarts, and all of about a million statuses agreed. In 25 more, with LF or CR LF, I pinned each step, added a comment and reloaded.
- README's walk, the ticket's pins and mistakes, numbers at and past the limits, Unix times, names such as `every`, and a name with an escape code.
- Files that were linked, piped, cut short or replaced while in use, two edits to one cell, and a failed save from the quit dialog.
- Tiny terminals, and scrolling through long lists of reasons and failures.
- 100,000 events or repeats load in 0.2 s. 1,000 chimes that queue at once, 1,000 times each, took 26 s. README.md warns of that, and no car is likely to do it.

### For the owner to decide
Each of these follows the written rules, but could mislead someone or lose their work. They use examples/test-car.rules, and the lines are for the front.

1. **A direction that never lets go passes, if all that it held has gone by the end.** With `0:00 start turn-left direction` and `0:10 start belt chime for 1s every 5s times 3`, every ding expires unheard and turn-left plays for good, yet nothing fails. short-call.events passes too, once the driver gives up with `30:00 stop radio`. Should a source that's left there be stuck if it ever held another?
2. **A timeout doesn't limit a chime that repeats before it runs out.** Give chime a timeout of 10s. With `0:00 start radio music` and `0:10 start belt chime for 20s every 5s times 1000`, the radio stays lowered until 1:23:35. Should the timeout keep running if the last ding is still there?
3. **A `stop` between two dings doesn't show in the panel.** With just `0:10 start belt chime for 1s every 5s times 3` and `0:12 stop belt`, it never sounds again, but the panel says `ended at 0:11`, just as if the belt had been fastened, and `expect belt stopped` fails. Should it be `stopped`? This goes with the open question in NOTES.md.
4. **A muted direction can first be heard after its deadline.** With `0:00 volume direction 0`, `0:01 start turn-left direction within 5s` and `1:00 volume direction 50`, it's playing 50 at 1:00. Should one that's muted at its deadline expire?
5. **Ctrl-C discards unsaved edits to the rules, and says nothing.** Should it ask, as `q` does?

## 2027-01-08, a second review, at 4b9798e
**One small bug found.** I looked where the review above didn't, on the built program, in a terminal:
- 200 random sessions of 20 scenarios each, against a new model, with 3,700 edits, undos, saves and reloads while someone else rewrote the rules. The table, the saved file, the verdicts and "Your edits" all agreed. So did the lists of failures, and each source's reasons, times and cause of a cut at 8,000 steps.
- Editing, saving and reloading lengths such as `1d` and `1m30.001s`, and rules with tabs, form feeds or a byte-order mark.
- Empty scenarios, one file given twice, odd file names, long and Japanese source names, standard input, and two copies of the program saving at once.
- Keys behind the quit dialog, a paste, a click, resizing, and Ctrl-Z with unsaved edits.
- 5,000 scenarios load in 0.14 s. Pinning 40,000 statuses takes 0.5 s. 51,000 events with a pile-up of 1,000 tracks load in 5 s.

### Bugs
1. **A file that's piped to standard input stops the program from starting.** In a terminal:

       cat examples/lost-radio.events | tmp/main examples/test-car.rules /dev/stdin

   It should open at step 0 of 9, since NOTES.md says that a file may be a pipe. It prints `speakers: can't use the terminal: the path or the operation is invalid` and exits with 1, though the terminal and the path are both fine. Piping the rules does the same. Nothing is lost, and `<(cat examples/lost-radio.events)` works.

### For the owner to decide
These follow the written rules, and use examples/test-car.rules. The five above are still open.

1. **An edit that loses the radio for good is said to mend it.** Load short-call.events, and set front direction's cell for music to `cut`. The screen says `mend it` and "0 of 1 failing", yet the radio never returns and turn-left plays for ever. This is the first question above, reached by an edit. Should it count as mending when the source that was held is never heard again?
2. **A pin outlives the unsaved edit that it was made under.** Add `0:40 front end turn-left` to short-call.events, which then passes. Set front call's cell for direction to `cut`, press `p` at the last step, and undo the edit with `u`. The file keeps `expect turn-left cut`, and fails under the saved rules until that line is removed by hand. Should `p` warn when the rules aren't saved?
3. **Saving parts a file from its hard links, and says nothing.** After `ln car.rules other.rules`, an edit and `s` leave other.rules with the old table. A pin does the same to a scenario. Should the notice say so?
