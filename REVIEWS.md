# Reviews
Nothing below is still open. Each bug has been fixed, and the owner has settled each question. NOTES.md has the rules as they stand.

## 2027-01-06, at 69e0adf
No new bug. This looked where the review below didn't. The code is the same, so that review's bug and questions still stand. Each input starts from a fresh run of the built program, at 80 by 24 unless it gives a size.

### For the owner to decide
1. **Should a lesson's briefing stay once it's false?** In lesson 1, press c and then t 13 times. R10 is overtight at 133% and no spoke is slack, but the message still says "One spoke has worked loose… tighten that spoke." In lesson 7, go around three times, loosening each left spoke and tightening each right one. The heading says "1.12 mm right", while the message says that the rim "sits left" and asks for more of the same. Nothing says that these words are about the starting wheel.
2. **Should a result be so easy to lose?** `c t t t t t t t h h q` prints Excellent. With `R h` before the q, it prints just `Lesson 1: Fail, turns 0, hints 1`. NOTES.md says that the latest card counts, but h is also the only way to see a card, so trying to look at the old one replaces it. And `f f f f f q` quits on a passing wheel with no question and no line.
3. **Should Esc and a quick key count as two keys?** If the second comes within about 50 ms, as a slow connection may deliver it, both are dropped, even when it's q or Ctrl-C. Sending j, 7, Esc, j, 1, 2, Enter in one write opens job 712, and not job 12.
4. **Must every signal print the results?** NOTES.md says so without a limit. Press `f f f f f h h 6`, and stop reading the terminal, as a stalled connection does. Send SIGTERM after 15 seconds, and read again 10 seconds later. There's a stack trace and no result, and the terminal is left on the program's screen. Reading again after 3 seconds gives the line, and so does q in place of the signal. SIGUSR1 and SIGALRM print no results either.
5. **Short screens lose two more things.** At 80 by 15, the wobble trace hides its dotted lines and the hub's middle, so lesson 7's off-center rim is a plain line, and only the words show its fault. At 80 by 3, which is below what README.md promises, f twice on job 34 makes a spoke slack with no warning on the screen.

### What was tried
- The traces, read back from the built program and compared with a separate model, at 83 widths: 40 to 83, and every seventh from 134 to 400. The wheels were turned by hand, on both hubs and to both ends of the thread, and the heights went down to the least. Every reading and name was in its place. At 41 and 42 columns, red from two spokes away can reach the cell beside a good spoke.
- At each of those sizes, the card fitted, and turning a spoke and turning it back gave the same screen, colors included.
- Each briefing of lessons 1, 3, 4, 6 and 7 against its starting readings, and passing lessons 5 and 7 by doing just what theirs say.
- Resizing under help, a card and j's question. "Simplified model" stayed on show down to 16 by 1.
- Screens of up to 960 by 270, where lesson 5 typed all at once took under 2 seconds, and holding n through 300 jobs, with no lag.
- The keypad's Enter, the other form of the up arrow, function keys, modified arrows, invalid UTF-8, Ctrl-S, Ctrl-D, Ctrl-\, NO_COLOR, odd values of TERM, a terminal that gives no size, and arguments.
- Ctrl-Z in a shell, followed by `kill`, by `kill -HUP`, or by `bg`, `fg` and q. Each printed the results.

## 2027-01-06, at f9f91e6
One small bug. Each input starts from a fresh run of the built program, at 80 by 24 unless it gives a size.

### Bugs
1. **A refused turn takes the advice away, and the same advice then counts as a second hint.**
   - Input: in lesson 1, press `c l l c l f h`. The first two presses of l take R10 to the end of its thread. The second c advises tightening it, and the third l is refused.
   - Right answer: the advice is still on show after the refusal, and the card says "3 turns and 2 hints", as it does for `c l l c f h`. NOTES.md says that advice stays "until a spoke is turned, or a lesson or a job is opened", and neither happened. Rule 14 says that no hint counts twice.
   - What it did: "R10 won't go any looser" replaced the advice, with the wheel unchanged at an error of 1,059. f made that same advised turn, and the card said "3 turns and 3 hints".

### For the owner to decide
These are gaps that README.md or NOTES.md names, or that could be wanted, so they aren't counted as bugs.
1. **Should the coach avoid a cost when it can?** Open job 34 and press f twice. After a warning, it tightens L19, which makes L21 slack: 28 slack spokes become 29, and the error falls from 2,477 to 2,430. Tightening L1 instead costs nothing, and leaves 27 slack and an error of 2,401. The coach sees no harm in one more slack or overtight spoke on a wheel that has some, though an apprentice could read rule 3 as forbidding it. Following the coach through every lesson and job, 32,080 of 280,570 turns have a cost, and for 30,231 of them a safe turn with no cost would have lowered the error. That's in 4,700 jobs, and at lesson 5's 34th turn. It bears on the open question in NOTES.md too: f needs a second press for about one turn in nine.
2. **Should a quick second f go through a warning?** Open job 34 and send `ff` in one write, as a slow connection may. The warning is never drawn, and L21 goes slack, though rule 9 says that no cost comes unwarned. With the presses 33 ms apart, as when f is held down, it's drawn for just that long. The coach does name the cost afterward, and the turn can be taken back.
3. **May the reading that the coach names get worse?** Open job 7302 and press c and f. The advice is "mainly for the wobble", the heading goes from 0.70 mm to 0.72 mm, and the coach says "good". Lesson 5's first turn is for the tension, and takes the lowest from 67% to 66%. The total around the rim improves, but the screen doesn't show that. It happens in 2,671 jobs.
4. **Small screens lose two things.** At 80 by 8, a long card has a scroll bar, but Page Down does nothing, so its last measurements can't be read. At 40 by 23, with an error of five digits, job 9998's title is cut to "Job 999…".

### What was tried
- The coach's path through all 7 lessons and 9,999 jobs, replayed in a separate model. The wheels all differ, fail at first and end in a pass, and each turn lowers the error.
- 4,800 random actions in the built program, at 80 by 24 and the three least sizes: turns to both ends of the thread, c, f, restarts, leaving a wheel and coming back, keys behind dialogs, and job numbers with zeros or a fifth digit. All 240 cards and errors, and the printed lines, matched that model. It dropped advice at a refused turn as the program does, so the bug above was tried by itself.
- Opening and handing in all 9,999 jobs in one run (6 minutes, 70 MB). Enter alone was then refused, and the 9,999 lines came out in order.
- Resizing down to 1 by 1 and back under a warning, long cards and help on small screens, Ctrl-Z and fg, Ctrl-C in each dialog, SIGTERM, SIGINT, SIGHUP, SIGQUIT, and closing the terminal.
- Pasting, which is ignored even at j's question, and redirecting the input or the output, which is refused with a message. So the results can't be sent to a file with `>`.
