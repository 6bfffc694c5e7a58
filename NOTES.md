# Notes

## Rules that must always hold
1. My wheel passes exactly when its wobble, hop, centering and tension are all within tolerance. A straight rim on slack spokes never passes.
2. When my wheel fails, I'm told every reason, and none that isn't true.
3. If I follow the coach's advice, the error falls, and so does the part of it that the coach named. I'm never told to loosen a slack spoke or tighten an overtight one, or given a turn that adds a fault while a harmless one would help.
4. However I've mangled the wheel, the coach has advice until it passes.
5. If I turn a spoke back, I get exactly the wheel that I had before.
6. Tightening a spoke pulls the nearby rim toward that spoke's side and toward the hub, and changes its neighbors' tension.
7. The screen tells me that the model is simplified, even with help open.
8. The traces show the wheel that's in the stand, and every name under them is whole and under its own spoke's readings. If there's no room for them, I'm told so.
9. If I follow the coach, no spoke goes slack or overtight, and no new fault appears, unless I was warned of it and made that turn by hand. No presses of f, however quick, can make it for me. Everything that I was warned of does happen.
10. My card and my printed line give exactly the grade that my wheel had earned when I handed it in, and every turn and hint that I had used, by hand or by f. None counts twice: advice is one hint until a spoke really turns, or I open or restart a wheel.
11. A job's number always gives me the same wheel, which fails at first and can be passed.
12. f does just what c and then the advised t or l would do, so a press makes the coach's one turn and no other. If that turn has a cost, or my wheel passes, f does just what c does, even after c and however often I press it.
13. No briefing asks me to tighten an overtight spoke or loosen a slack one.

## Other rules

### Turning and measuring
- A nipple goes 10 quarter turns looser than perfect, and 8 tighter. A turn past that is refused, and the wheel stays as it was.
- Choosing or turning a spoke stops the wheel. A turn by hand while it spins goes to the spoke nearest the gauge.
- The verdict follows each turn. Any spoke under 80% is called dangerously slack.
- Lengths and percentages are rounded away from perfect, so a reading that fails never looks as if it passes. The gauge's kgf is worked out from the rounded percentage.

### The coach and the message
- The coach doesn't plan ahead. Of the least harmful turns, it picks the one that leaves least out of tolerance.
- Of the measurements whose part of the error falls, advice is "mainly for" the one that comes furthest toward its tolerance, or else the one whose part falls most.
- A warning goes above its advice. It names each spoke that will go slack or overtight, even if others already are, and gives the verdict's word for each fault. After that turn, the coach says what it cost in place of "good", and how far the error fell.
- A refusal takes the place of the advice's line about which key to press, or of the whole message if no advice is on show. It stays until the next c, f or turn, or until a wheel is opened or restarted.
- While a lesson's wheel differs from its starting wheel, its briefing comes under "At the start (press c for advice now):". There's no briefing while a spoke is slack or overtight that didn't start so, or the rim fails centering on a side where it didn't at the start. The message then says that the wheel has a fault that it didn't start with, and offers c and R. Both are whole on any screen with traces.
- The message on a passing wheel mentions h.

### The screen
- On a screen that's too small for the traces, the gauge's line of readings gives way to a warning, to what a turn cost, or to a briefing that's under "At the start".
- Readings are drawn on top of the gauge's line, so on a short screen they can hide all of it. The chosen spoke's name stays marked.
- A spoke's name that doesn't fit whole at the screen's edge is left out, whether the wheel is stopped or spinning. Its readings are still drawn, and no other name moves. Under 64 columns, only every second spoke on each side is named.
- The label "hub's middle" takes the leftmost stretch of its dotted line that's clear of the readings and the gauge's line, with room for a space and a dot after it. So it can move as the wheel does.
- A trace's scale widens when a reading needs the room, and is never narrower than at the start of the lesson or job.

### Lessons and jobs
- Every lesson is open from the start, and has a check mark while its wheel passes.
- A job is a mix of loose spokes, tight spokes, a wobble, a high or flat spot, general slackness and an off-center rim, anywhere around the wheel, over slightly uneven tension. Among jobs 1 to 100, each of the verdict's five reasons is present in at least ten, and absent in at least ten.
- A job's title and briefing give its number, and front or rear, whatever is done to its wheel. Under 80 columns, its title takes the place of the lessons' tabs.
- n and p go through the lessons or through the jobs, and never from one to the other. They do nothing at the ends.

### Dialogs and results
- Help begins with how to leave it and what the model leaves out. If it doesn't fit, Page Up and Page Down scroll it.
- While j asks for a number, only digits, Backspace, Enter, Esc and Ctrl-C work. A fifth digit is ignored, and leading zeros count as digits. Zero is refused with a message, and the question stays up. So is Enter alone, once every job has been opened. A restarted job counts as opened.
- While the card is up, only Esc, h, q and Ctrl-C work.
- The wheel waits behind the card and behind j's question, so closing either leaves it, and any advice, as they were. It keeps spinning behind help.
- For each measurement that misses the next grade up, a card gives its worst reading and that limit. For tension, that's the lowest, the highest or both. A Fail also gives the verdict's reasons.
- The results are also printed if SIGTERM, SIGINT, SIGHUP or SIGQUIT stops the program, on a terminal that's still reading.
