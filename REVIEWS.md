# Reviews

## 2027-01-06, at f9f91e6
One small bug. Each input starts from a fresh run of the built program, at 80 by 24 unless it gives a size.

### Bugs
1. **A refused turn takes the advice away, and the same advice then counts as a second hint.**
   - Input: in lesson 1, press `c l l c l f h`. The first two presses of l take R10 to the end of its thread. The second c advises tightening it, and the third l is refused.
   - Right answer: the advice is still on show after the refusal, and the card says "3 turns and 2 hints", as it does for `c l l c f h`. NOTES.md says that advice stays "until a spoke is turned, or a lesson or a job is opened", and neither happened. Rule 14 says that no hint counts twice.
   - What it did: "R10 won't go any looser" replaced the advice, with the wheel unchanged at an error of 1,059. f made that same advised turn, and the card said "3 turns and 3 hints".

### For the owner to decide
These are gaps that README.md or NOTES.md names, or that could be wanted, so they aren't counted as bugs.
1. **Should the coach avoid a cost when it can?** Open job 34 and press f twice. After a warning, it tightens L19, which makes L21 slack: 28 slack spokes become 29, and the error falls from 2,477 to 2,430. Tightening L1 instead costs nothing, and leaves 27 slack and an error of 2,401. The coach sees no harm in one more slack or overtight spoke on a wheel that has some, though an apprentice could read rule 3 as forbidding it. Following the coach through every lesson and job, 32,080 of 280,570 turns have a cost, and for 30,231 of them a safe turn with no cost would have lowered the error. That's in 4,700 jobs, and at lesson 5's 34th turn. It bears on the open question in NOTES.md too: f needs a second press for about one turn in nine.
2. **Should a quick second f go through a warning?** Open job 34 and send `ff` in one write, as a slow connection may. The warning is never drawn, and L21 goes slack, though rule 9 says that no cost comes unwarned. With the presses 33 ms apart, as when f is held down, it's drawn for just that long. The coach does name the cost afterward, and the turn can be taken back.
3. **May the reading that the coach names get worse?** Open job 7302 and press c and f. The advice is "mainly for the wobble", the heading goes from 0.70 mm to 0.72 mm, and the coach says "good". Lesson 5's first turn is for the tension, and takes the lowest from 67% to 66%. The total around the rim improves, but the screen doesn't show that. It happens in 2,671 jobs.
4. **Small screens lose two things.** At 80 by 8, a long card has a scroll bar, but Page Down does nothing, so its last measurements can't be read. At 40 by 23, with an error of five digits, job 9998's title is cut to "Job 999…".

### What was tried
- The coach's path through all 7 lessons and 9,999 jobs, replayed in a separate model. The wheels all differ, fail at first and end in a pass, and each turn lowers the error.
- 4,800 random actions in the built program, at 80 by 24 and the three least sizes: turns to both ends of the thread, c, f, restarts, leaving a wheel and coming back, keys behind dialogs, and job numbers with zeros or a fifth digit. All 240 cards and errors, and the printed lines, matched that model. It dropped advice at a refused turn as the program does, so the bug above was tried by itself.
- Opening and handing in all 9,999 jobs in one run (6 minutes, 70 MB). Enter alone was then refused, and the 9,999 lines came out in order.
- Resizing down to 1 by 1 and back under a warning, long cards and help on small screens, Ctrl-Z and fg, Ctrl-C in each dialog, SIGTERM, SIGINT, SIGHUP, SIGQUIT, and closing the terminal.
- Pasting, which is ignored even at j's question, and redirecting the input or the output, which is refused with a message. So the results can't be sent to a file with `>`.
