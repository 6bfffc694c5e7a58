# Wheel Truing Stand

Straighten a simulated bicycle wheel, one quarter turn at a time. The rim is unrolled across the terminal as three traces, for wobble, hop and spoke tension, and spins past a gauge in the middle. Seven lessons go from one loose spoke to an off-center rear wheel, and a coach suggests a turn when you ask. After those there are 9,999 customers' wheels, and any wheel can be handed in for a grade.

    stet build
    tmp/main

It's best on a terminal of 80 by 24 or more, and needs a font with braille characters. The traces need at least 80 by 15, 56 by 20 or 40 by 23. A smaller screen says that it's too small, and shows only words.

| Key | What it does |
|-|-|
| Space | Spins the wheel, or stops it |
| ← → | Brings the next spoke to the gauge |
| [ ] | Brings the next spoke on the same side |
| t or ↑ | Tightens the spoke at the gauge a quarter turn |
| l or ↓ | Loosens it a quarter turn |
| c | Asks the coach, who brings the spoke to the gauge, and warns of what the turn will cost |
| f | Follows the coach for one quarter turn. It never makes a turn that has a cost. There it shows the warning, as c does, and you make the turn yourself with t, l or an arrow |
| h | Hands the wheel in, and shows its card |
| n, p | Opens the next lesson or job, or the previous one |
| 1 to 7 | Opens a lesson |
| j | Asks for a job's number. Enter alone opens the lowest job not yet opened |
| R | Restarts the lesson or job |
| ? | Shows help |
| q | Quits |

To pass the first lesson, press c, and then t five times. To watch the coach do it, press f five times.

Esc and a quick second key count as two keys, and Alt with a letter counts as Esc and that letter. The limit is where they spell one of the terminal's own codes. That takes a key within about 50 ms of the Esc, as a slow connection may deliver it:
- Esc and [, or Esc and a capital O, begin the code of a special key such as an arrow. Both are lost, and so is whatever completes the code, which is usually one more key.
- These begin a terminal's reply: Esc and ] before a digit, l or L; Esc and P before a digit, ! or >; and Esc and _ before G. They're lost, with what you type until you pause for a second, or press an arrow or Ctrl-C.

## Jobs and grades
A job is a customer's wheel, and you aren't told what's wrong with it. Its number gives the same wheel on any machine, so a class can share it. Odd jobs are front wheels, and even jobs rear.

A card gives the grade, your turns and hints, the turns that the coach takes to pass the starting wheel, and what misses the next grade up. The grade is the best one whose limits are all met, or else Fail. The coach stops at a pass, so finer work is up to you.

| Grade | Wobble and hop | Centering | Every tension |
|-|-|-|-|
| Pass | 0.30 mm | 0.50 mm | 80% to 120% |
| Good | 0.20 mm | 0.30 mm | 85% to 115% |
| Excellent | 0.10 mm | 0.15 mm | 90% to 110% |

When you quit, each wheel's latest card is printed as a line such as `Job 12: Good, turns 31, hints 2`. Nothing is saved.

## The model
The wheel has 32 spokes, and the physics is simplified: each quarter turn has a fixed effect, and the effects add up. Spokes don't twist or stick, and the rim has no dents. A rear wheel's right spokes are steeper, so they need more tension and pull less to the side.

| To pass | Must be within |
|-|-|
| Wobble, at every spoke | 0.30 mm of the rim's own middle |
| Hop, at every spoke | 0.30 mm of round |
| Centering | 0.50 mm of the hub's middle |
| Tension, of every spoke | 80% to 120% of its target, which is 100 kgf in front, and 80 kgf left and 120 kgf right at the rear |

The *error* at the top of the screen is 0 for a perfect wheel. Each of the four measurements is taken at each spoke as a share of its tolerance, with tension's doubled. The error is ten times the sum of their squares, rounded down.

## What's proved
These hold for every wheel, on either hub.
- A wheel passes exactly when all four measurements are within those tolerances. Its list of faults has each one that's true, and no other.
- The error is worked out exactly as described above.
- The coach has advice for every wheel that fails, and none for one that passes. Working it out never crashes, and following it always ends in a pass.
- The coach's turn can always be made, and lowers the error. It never loosens a slack spoke or tightens an overtight one.
- Of the turns like that, the coach's does the least harm. The harms are, worst first: taking the turned spoke out of tolerance, giving the wheel its first slack or first overtight spoke, and adding any other fault. That order is the coach's own, and isn't proved. On a wheel that already has a slack or an overtight spoke, making a neighbor so too doesn't count as harm. The coach often does that, even when another turn would help more and cost nothing.
- The measurement that the advice is "mainly for" improves in total around the rim. Its worst reading, which is the one in the heading, may still get worse.
- Advice on show always keeps those rules, for the wheel as it is now. The coach only says that there's nothing to turn while the wheel passes, and only says that the error fell if it did.
- A warning has exactly the advised turn's *costs*: the spokes that it will make slack or overtight, and the faults of wobble, hop or centering that it will add. If there are none, the wheel gains no fault. Making that turn reports the same costs, and any other turn reports none.
- Any turn can be taken back, and that gives exactly the same wheel. Nothing that the stand does changes a wheel but a turn or a restart, and those leave the other lessons' and jobs' wheels alone.
- Tightening a spoke pulls the rim toward its side and toward the hub, for three spokes each way. It raises the tension of that spoke and the two beside it, and lowers that of the next two. No tension ever falls to zero.
- A wheel's grade is the best one whose four limits it meets, and it's a Fail exactly when it doesn't pass. The measurements that are found to miss a grade are exactly those past its limits.
- Each lesson and job is first opened at its starting wheel, with no turns or hints, and a restart brings back that same wheel.
- Each turn that isn't refused counts once, and a restart sets the turns to zero. Getting advice, by asking or by following, counts one hint unless it's already on show. Nothing else changes either count.
- Advice stays on show, and counts as one hint, until a spoke really turns or a wheel is opened or restarted. A refused turn leaves it and its warning as they were.
- Following the coach makes just the advised turn, and stops the wheel at that spoke. If the advice has a cost, it gives the warning instead, however often you follow. So following never makes a spoke slack or overtight, or adds a fault. On a wheel that passes, nothing is turned or counted.
- Handing in makes a card with the grade, turns and hints of the wheel in the stand. Nothing changes that card but handing the same wheel in again.

The proofs are about the simplified model, and say nothing of a real wheel. They also leave out:
- The keys, the words, the screen and the printed lines, which are only tested.
- That you get to see a warning. If c and t arrive together, the turn is made before the warning is drawn.

The proof that the coach always has advice rests on a table of numbers for each hub. The build finds those, checks them in whole numbers with code that's proved, and stops if they don't hold. So a change to the model, the weights or the tolerances can't let the coach get stuck unnoticed. src/coach_proof/never_stuck.stet has the argument.

One rule is checked on every call, as the program runs: a job's wheel is drawn again until the coach takes 8 to 80 turns to pass it. So it's proved that a job that opens has the right hub, fails at first and can be passed. That the drawing ends is only tested, for every job.

## What's only tested
- How far a quarter turn moves the rim and changes the tensions.
- Which of the least harmful turns the coach picks, and which of the measurements that gain it names.
- That the traces show the wheel in the stand. Tests read the dots back off the screen, on generated wheels at 64 to 133 columns, and check each spoke's height and color above its name.
- That every name under the traces is whole and under its own spoke, at 40 to 200 columns, whether the wheel is moving or still.
- That the label "hub's middle" is whole and on its dotted line, or left out where there's no room, and never hides a reading.
- The words on the screen: the headings, the readings, the verdict with its reasons, and the advice with its warning. Any screen with traces has every reading, the error, the verdict, the advice and the warning in full. Under 80 columns, the limits, the lessons' tabs, the title and the kgf may be cut. Without traces, the verdict, the advice and the warning are whole down to 80 by 7 or 40 by 13.
- That a lesson's briefing is marked once its wheel has changed, and is taken away before it could ask you to tighten an overtight spoke or loosen a slack one. Tests obey each briefing to the end of the thread, and check the message on generated wheels.
- That the warning on the screen, and what the coach says after the turn, name just what went out of tolerance, and that the traces don't jump.
- That a refused turn is reported under any advice and warning, and that all three are whole wherever the advice is.
- That "Simplified model" is on any screen of 16 columns or more, even with help open.
- That all 9,999 jobs open and differ. slow/every_job.stet checks each one, and isn't in the gate, so run it after changing the jobs, the coach or the model. The gate checks the mix of faults in jobs 1 to 100, and that jobs 1 and 12 are the wheels that they've always been.
- That the coach's count on a card is the number of turns that following it takes.
- The words on the card, which grade it takes as the next one up, and the printed lines with their order. One test compares the cards and the lines with its own tally, after generated keys.
- Typing a job's number, and that it and the card are whole on the smallest screens with traces.
- That f gives the same screen and card as c and then t or l, or as c alone at a warning, and does nothing behind help, a card or j's question.
- That Esc closes each dialog without losing the key that comes with it.
- The lessons and the keys. One test passes all seven lessons by doing just what the screen says.

## The code
| In src/ | What it has |
|-|-|
| wheel.stet | The physical model |
| inspection.stet, score.stet | The tolerances and faults, and the error |
| coach.stet, harm.stet | The advice, what it avoids, and what it costs |
| grades.stet | The grades and their limits |
| lessons.stet, jobs.stet, exercises.stet | The wheels to practice on |
| coach_proof/ | The proof that the coach is never stuck |
| app.stet, rotation.stet, job_entry.stet | The state of the stand |
| view.stet, layout.stet, traces.stet, plot.stet, colors.stet, units.stet, readings.stet, verdict.stet, message.stet, briefings.stet, help.stet, card.stet, job_prompt.stet, dialog_keys.stet | The screen and the keys |
| main.stet, results.stet | Taking over the terminal, and printing the results |
