# Reviews

## 2027-01-08, at 7cdcea4
**No bug found.** All of this was tried on the built program, in a terminal:
- 3,000 random scenarios under 150 random tables, against a new model. They had ties, repeats, cuts, timeouts and restarts, and all of about a million statuses agreed. In 25 more, with LF or CR LF, I pinned each step, added a comment and reloaded.
- README's walk, the ticket's pins and mistakes, numbers at and past the limits, Unix times, names such as `every`, and a name with an escape code.
- Files that were linked, piped, cut short or replaced while in use, two edits to one cell, and a failed save from the quit dialog.
- Tiny terminals, and scrolling through long lists of reasons and failures.
- 100,000 events or repeats load in 0.2 s. 1,000 chimes that queue at once, 1,000 times each, took 26 s. README.md warns of that, and no car is likely to do it.

### For the owner to decide
Each of these follows the written rules, but could mislead someone or lose their work. They use examples/test-car.rules, and the lines are for the front.

1. **A direction that never lets go passes, if all that it held has gone by the end.** With `0:00 start turn-left direction` and `0:10 start belt chime for 1s every 5s times 3`, every ding expires unheard and turn-left plays for good, yet nothing fails. short-call.events passes too, once the driver gives up with `30:00 stop radio`. Should a source that's left there be stuck if it ever held another?
2. **A timeout doesn't limit a chime that repeats before it runs out.** Give chime a timeout of 10s. With `0:00 start radio music` and `0:10 start belt chime for 20s every 5s times 1000`, the radio stays lowered until 1:23:35. Should the timeout keep running if the last ding is still there?
3. **A `stop` between two dings doesn't show in the panel.** With just `0:10 start belt chime for 1s every 5s times 3` and `0:12 stop belt`, it never sounds again, but the panel says `ended at 0:11`, just as if the belt had been fastened, and `expect belt stopped` fails. Should it be `stopped`? This goes with the open question in NOTES.md.
4. **A muted direction can first be heard after its deadline.** With `0:00 volume direction 0`, `0:01 start turn-left direction within 5s` and `1:00 volume direction 50`, it's playing 50 at 1:00. Should one that's muted at its deadline expire?
5. **Ctrl-C discards unsaved edits to the rules, and says nothing.** Should it ask, as `q` does?
