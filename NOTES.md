# Notes

## Open questions about the spec
None.

## Rules that must always hold
1. My wheel passes exactly when its wobble, hop, centering and tension are all within tolerance. A straight rim on slack spokes never passes.
2. When my wheel fails, I'm told every reason, and none that isn't true.
3. If I follow the coach's advice, the wheel is better than it was, and so is the measurement that the coach named. I'm never told to loosen a slack spoke or tighten an overtight one, or given a turn that adds a fault while a harmless one would help.
4. However I've mangled the wheel, the coach has advice until it passes.
5. If I turn a spoke back, I get exactly the wheel that I had before.
6. Tightening a spoke pulls the nearby rim toward that spoke's side and toward the hub, and changes its neighbors' tension.
7. The screen tells me that the model is simplified, even with help open.
8. The traces show the wheel that's in the stand, with each spoke's reading above its name. If there's no room for them, I'm told so.
9. If I follow the coach, no spoke goes slack or overtight, and no new fault appears, unless I was warned of it. Everything that I was warned of does happen.
10. Every spoke name under the traces is whole, and is under its own spoke.

## Other rules
- A nipple goes 10 quarter turns looser than perfect, and 8 tighter. A turn past that is refused with a message, and the wheel stays as it was.
- Choosing or turning a spoke stops the wheel. A turn while it spins goes to the spoke nearest the gauge.
- The verdict follows each turn. Any spoke under 80% is called dangerously slack.
- Lengths and percentages are rounded away from perfect, so a reading that fails never looks as if it passes. The gauge's kgf is worked out from the rounded percentage.
- To "improve" a wheel is to lower its error. The coach doesn't plan ahead, so its turn can make a reading worse, or have a cost.
- Of the safe turns that lower the error, the coach keeps to those that do least harm, and picks the one that leaves least out of tolerance.
- Advice is "mainly for" a measurement whose part of the error falls. Of those, it's the one that comes furthest toward its tolerance, or else the one whose part falls most. That goes by its total around the rim, even if its worst reading gets worse.
- A turn's costs are each spoke that it makes slack or overtight, even if others already are, and each fault of wobble, hop or centering that it adds. No other worse reading is a cost.
- Advice that has costs comes under a warning, which names each spoke and gives the verdict's word for each fault. After that turn, the coach says what it cost in place of "good", and still says how far the error fell.
- Advice and its warning stay on the screen until a spoke is turned or a lesson is opened. The traces don't move when either comes or goes.
- On a screen that's too small for the traces, the gauge's line of readings gives way to a warning, or to what a turn cost.
- Every lesson is open from the start, and always begins with the same wheel. Each keeps its wheel until it's restarted, and has a check mark while that passes. Nothing is saved after quitting.
- Help begins with how to leave it and what the model leaves out. If it doesn't fit, Page Up and Page Down scroll it.
- Readings are drawn on top of the gauge's line, so on a short screen they can hide all of it. The chosen spoke's name stays marked.
- A spoke's name that doesn't fit whole at the screen's edge is left out, whether the wheel is stopped or spinning. Its readings are still drawn, and no other name moves. Under 64 columns, only every second spoke on each side is named.
- A trace's scale widens when a reading needs the room, and is never narrower than at the start of the lesson.
