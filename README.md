# Wheel Truing Stand

This program teaches apprentice mechanics to true a bicycle wheel. A crooked, simulated wheel spins past a gauge in your terminal, and you straighten it by turning its spokes, a quarter turn at a time. Seven lessons go from one loose spoke to an off-center rear wheel, and a coach suggests a turn when you ask. After those there are 9,999 customers' wheels, and you can hand any wheel in for a grade.

## True your first wheel
Use a terminal of 80 columns by 24 rows or more, whose font has braille characters. Build the program and start it:

    stet build
    tmp/main

1. The first lesson opens with its wheel spinning. The verdict near the bottom says `FAIL  1 spoke dangerously slack, wobble, hop`.
2. Press c to ask the coach. The wheel stops with the loose spoke at the gauge, and the message says `Coach: tighten R10 a quarter turn, mainly for the tension.`
3. Press t five times to tighten that spoke. The traces flatten, the error at the top falls from 678 to 95, and the verdict changes to `PASS`.
4. Press h to hand the wheel in. Its card says `Grade: Pass`, and shows what keeps it from Good.
5. Press q to quit. The program prints your result:

       Lesson 1: Pass, turns 5, hints 1

To watch the coach do the work, press f five times in place of steps 2 and 3. That counts as five hints.

## Read the traces
The rim is unrolled across the screen, so one lap fills its width. The yellow line in the middle is the gauge, and the spoke there is the one that you turn. The spokes are named under the traces, with L for the hub's left side and R for its right. Each spoke's readings are straight above its name.

- **Wobble,** at the top, shows how the rim swings from side to side. Up is left. Where the line rises, tighten a right spoke or loosen a left one.
- **Hop,** in the middle, shows how far the rim is from round. Up is a high spot, which is too far from the hub. Where the line rises, tighten the spokes on both sides.
- **Tension,** at the bottom, has a bar for each spoke. A bar goes up if the spoke is tighter than its target, and down if it's looser.

Each trace has to stay between its two dotted lines, and turns red where it doesn't. Its heading gives the worst reading, with ✓ or ✗.

The fourth measurement is centering, which has only a heading, "Center". It says how far the whole rim sits to one side of the hub. When that's large, the wobble trace and its dotted lines are drawn to that side of a blue line, which marks the hub's middle.

## Keys
| Key | What it does |
|-|-|
| Space | Spins the wheel, or stops it |
| ← → | Brings the next spoke to the gauge |
| [ ] | Brings the next spoke on the same side |
| t or ↑ | Tightens the spoke at the gauge a quarter turn |
| l or ↓ | Loosens it a quarter turn |
| c | Asks the coach, who brings the spoke to the gauge, and warns of what the turn will cost |
| f | Follows the coach for one quarter turn. It never makes a turn that has a cost. There it shows the warning, as c does, and you make the turn yourself with t, l or an arrow |
| h | Hands the wheel in, and shows its card |
| n, p | Opens the next lesson or job, or the previous one |
| 1 to 7 | Opens a lesson |
| j | Asks for a job's number. Enter alone opens the lowest job not yet opened |
| R | Restarts the lesson or job |
| ? | Shows help |
| q | Quits |

A turn's *costs* are the spokes that it makes slack or overtight, and the faults of wobble, hop or centering that it adds.

## Jobs and grades
A job is a customer's wheel, and you aren't told what's wrong with it. Its number gives the same wheel on any machine, so a class can share it. Odd jobs are front wheels, and even jobs are rear wheels.

A card gives the grade, your turns and hints, the turns that the coach takes to pass the starting wheel, and what misses the next grade up. The grade is the best one whose limits are all met, or else Fail. The coach stops at a pass, so finer work is up to you.

| Grade | Wobble and hop | Centering | Every tension |
|-|-|-|-|
| Pass | 0.30 mm | 0.50 mm | 80% to 120% |
| Good | 0.20 mm | 0.30 mm | 85% to 115% |
| Excellent | 0.10 mm | 0.15 mm | 90% to 110% |

When you quit, each wheel's latest card is printed as a line, even if an earlier card was better. Nothing is saved.

## The model
The wheel has 32 spokes, and the physics is simplified: each quarter turn has a fixed effect, and the effects add up. Spokes don't twist or stick, and the rim has no dents. A rear wheel's right spokes are steeper, so they need more tension and pull less to the side.

| To pass | Must be within |
|-|-|
| Wobble, at every spoke | 0.30 mm of the rim's own middle |
| Hop, at every spoke | 0.30 mm of round |
| Centering | 0.50 mm of the hub's middle |
| Tension, of every spoke | 80% to 120% of its target, which is 100 kgf in front, and 80 kgf left and 120 kgf right at the rear |

The *error* at the top of the screen is 0 for a perfect wheel. Each of the four measurements is taken at each spoke as a share of its tolerance, with tension's doubled. The error is ten times the sum of their squares, rounded down.

## Limits of the terminal
The traces need at least 80 by 15, 56 by 20 or 40 by 23. A smaller screen says that it's too small, and shows only words.

Esc and a quick second key count as two keys, and Alt with a letter counts as Esc and that letter. The limit is where they spell one of the terminal's own codes. That takes a key within about 50 ms of the Esc, as a slow connection may deliver it:
- Esc and [, or Esc and a capital O, begin the code of a special key such as an arrow. Both are lost, and so is whatever completes the code, which is usually one more key.
- These begin a terminal's reply: Esc and ] before a digit, l or L; Esc and P before a digit, ! or >; and Esc and _ before G. They're lost, with what you type until you pause for a second, or press an arrow or Ctrl-C.

## What's proved, and what's only tested
What's proved holds for every wheel, on either hub. What's only tested has been tried on chosen and generated examples. The proofs are about the simplified model, and say nothing of a real wheel. They leave out the keys, the words, the screen and the printed lines, which are only tested.

### Turning a spoke
These are proved:
- Tightening a spoke pulls the rim toward its side and toward the hub, for three spokes each way. It raises the tension of that spoke and the two beside it, and lowers that of the next two. No tension ever falls to zero.
- Any turn can be taken back, and that gives exactly the same wheel.
- Nothing that the stand does changes a wheel but a turn or a restart, and those leave the other lessons' and jobs' wheels alone.

How far a quarter turn moves the rim and changes the tensions is only tested.

### The verdict and the grade
These are proved:
- A wheel passes exactly when all four measurements are within their tolerances. Its list of faults has each one that's true, and no other.
- The error is worked out exactly as described above.
- A wheel's grade is the best one whose four limits it meets, and it's a Fail exactly when it doesn't pass. The measurements that are found to miss a grade are exactly those past its limits.

The words of the verdict and the card are only tested, and so is which grade the card takes as the next one up.

### The coach's advice
These are proved:
- The coach has advice for every wheel that fails, and none for one that passes. Working it out never crashes, and following it always ends in a pass.
- The coach's turn can always be made, and lowers the error. It never loosens a slack spoke or tightens an overtight one.
- Of the turns like that, the coach's does the least harm. The harms are, worst first: taking the turned spoke out of tolerance, giving the wheel its first slack or first overtight spoke, and adding any other fault. That order is the coach's own, and isn't proved. On a wheel that already has a slack or an overtight spoke, making a neighbor so too doesn't count as harm. The coach often does that, even when another turn would help more and cost nothing.
- The measurement that the advice is "mainly for" improves in total around the rim. Its worst reading, which is the one in the heading, may still get worse.
- Advice on show always keeps those rules, for the wheel as it is now. The coach only says that there's nothing to turn while the wheel passes, and only says that the error fell if it did.

Which of the least harmful turns the coach picks is only tested, and so is which of the measurements that gain it names.

The proof that the coach always has advice rests on a table of numbers for each hub. The build finds those, checks them in whole numbers with code that's proved, and stops if they don't hold. So a change to the model, the weights or the tolerances can't let the coach get stuck unnoticed. src/coach_proof/never_stuck.stet has the argument.

### Warnings, and following the coach
These are proved:
- A warning has exactly the advised turn's costs. If there are none, the wheel gains no fault. Making that turn reports the same costs, and any other turn reports none.
- Following the coach makes just the advised turn, and stops the wheel at that spoke. If the advice has a cost, it gives the warning instead, however often you follow. So following never makes a spoke slack or overtight, or adds a fault. On a wheel that passes, nothing is turned or counted.

It isn't proved that you get to see a warning. If c and t arrive together, the turn is made before the warning is drawn.

These are only tested:
- The warning on the screen, and what the coach says after the turn, name just what went out of tolerance. The traces don't jump when they come or go.
- A refused turn is reported under any advice and warning, and all three are whole wherever the advice is.
- Pressing f gives the same screen and card as c and then t or l, or as c alone at a warning. It does nothing behind help, a card or j's question.

### Your turns, hints and results
These are proved:
- Each turn that isn't refused counts once, and a restart sets the turns to zero. Getting advice, by asking or by following, counts one hint unless it's already on show. Nothing else changes either count, so a restart keeps your hints.
- Advice stays on show, and counts as one hint, until a spoke really turns or a wheel is opened or restarted. A refused turn leaves it and its warning as they were.
- Handing in makes a card with the grade, turns and hints of the wheel in the stand. Nothing changes that card but handing the same wheel in again.

These are only tested:
- The coach's count on a card is the number of turns that following it takes.
- The printed lines match the cards, and come in order. One test compares both with its own tally, after generated keys.

### Lessons and jobs
It's proved that each lesson and job is first opened at its starting wheel, with no turns or hints, and that a restart brings back that same wheel.

One rule is checked on every call, as the program runs: a job's wheel is drawn again until the coach takes 8 to 80 turns to pass it. So it's proved that a job that opens has the right hub, fails at first and can be passed. That the drawing ends is only tested, for every job.

These are only tested:
- All 9,999 jobs open, and they all differ. slow/every_job.stet checks each one. It isn't among the usual tests, which check the mix of faults in jobs 1 to 100, and that jobs 1 and 12 are the wheels that they've always been.
- Each lesson has the faults that it teaches. One test passes all seven by doing just what the screen says.
- A lesson's briefing is marked once its wheel has changed, and is taken away before it could ask you to tighten an overtight spoke or loosen a slack one. Tests obey each briefing to the end of the thread, and check the message on generated wheels.

### The screen and the keys
These are all only tested:
- The traces show the wheel in the stand. Tests read the dots back off the screen, on generated wheels at 64 to 133 columns, and check each spoke's height and color above its name.
- Every name under the traces is whole and under its own spoke, at 40 to 200 columns, whether the wheel is moving or still.
- The label "hub's middle" is whole and on its dotted line, or left out where there's no room, and never hides a reading.
- Any screen with traces has every reading, the error, the verdict with its reasons, the advice and the warning in full. A card and the job's number that you type are whole there too. Under 80 columns, the limits, the lessons' tabs, the title and the kgf may be cut.
- Without traces, the verdict, the advice and the warning are whole down to 80 by 7 or 40 by 13.
- "Simplified model" is on any screen of 16 columns or more, even with help open.
- The keys do what the table says, and so does typing a job's number. Esc closes each dialog without losing the key that comes with it.

## The code
To check a change, run `stet prove --thorough`, and then `stet test --thorough --scripts`. After changing the jobs, the coach or the model, run slow/every_job.stet too. NOTES.md has the rules that must always hold, and the details that this page leaves out.

| In src/ | What it has |
|-|-|
| wheel.stet | The physical model |
| inspection.stet, score.stet | The tolerances and faults, and the error |
| coach.stet, harm.stet | The advice, what it avoids, and what it costs |
| coach_proof/ | The proof that the coach is never stuck |
| grades.stet | The grades and their limits |
| lessons.stet, jobs.stet, exercises.stet | The wheels to practice on |
| app.stet, rotation.stet, job_entry.stet | The state of the stand |
| view.stet, layout.stet | The arrangement of the screen, and the keys |
| traces.stet, plot.stet | The traces with their headings, and the braille drawing |
| verdict.stet, message.stet, briefings.stet | The verdict, and the message under it |
| help.stet, card.stet, job_prompt.stet, dialog_keys.stet | The three dialogs |
| units.stet, readings.stet, colors.stet | The numbers and colors that the screen's parts share |
| main.stet, results.stet | Taking over the terminal, and printing the results |

A module's tests are beside it, as wheel.tests is beside wheel.stet. The other test files are named for their rule: advice, warnings, refusals, following, headings, names and arguments. The tests share the helpers in stand.tests, key_codes.tests and sample_wheels.tests.
