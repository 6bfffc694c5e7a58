# Notes

## Open questions about the spec
- "The coach's advice must really improve the wheel" doesn't say how to weigh one trace against another, and no turn can improve them all: the first turn on a straight, slack wheel has to add a little wobble. So "improve" means that the *error* falls. That's one number on the screen, which is made from all four measurements.

## Rules that must always hold
1. My wheel passes exactly when its wobble, hop, centering and tension are all within tolerance. A straight rim on slack spokes never passes.
2. When my wheel fails, I'm told every reason, and none that isn't true.
3. If I follow the coach's advice, the wheel is better than it was.
4. However I've mangled the wheel, the coach has advice until it passes.
5. If I turn a spoke back, I get exactly the wheel that I had before.
6. Tightening a spoke pulls the nearby rim toward that spoke's side and toward the hub, and changes its neighbors' tension.
7. The screen tells me that the model is simplified.
