# Wheel Truing Stand

Straighten a simulated bicycle wheel, one quarter turn at a time. The rim is unrolled across the terminal as three traces, for wobble, hop and spoke tension, and spins past a gauge in the middle. Seven lessons go from one loose spoke to an off-center rear wheel, and a coach suggests a turn when you ask.

    stet build
    tmp/main

It's best on a terminal of 80 by 24 or more, and needs a font with braille characters.

| Key | What it does |
|-|-|
| Space | Spins the wheel, or stops it |
| ← → | Brings the next spoke to the gauge |
| [ ] | Brings the next spoke on the same side |
| t or ↑ | Tightens the spoke at the gauge a quarter turn |
| l or ↓ | Loosens it a quarter turn |
| c | Asks the coach, who brings the spoke to the gauge |
| n, p, 1 to 7 | Opens the next lesson, the previous one, or any one |
| R | Restarts the lesson |
| ? | Shows help |
| q | Quits |

To pass the first lesson, press c, and then t five times.

## The model
The wheel has 32 spokes, and the physics is simplified: each quarter turn has a fixed effect, and the effects add up. Spokes don't twist or stick, and the rim has no dents. A rear wheel's right spokes are steeper, so they need more tension and pull less to the side.

| To pass | Must be within |
|-|-|
| Wobble, at every spoke | 0.30 mm of the rim's own middle |
| Hop, at every spoke | 0.30 mm of round |
| Centering | 0.50 mm of the hub's middle |
| Tension, of every spoke | 80% to 120% of its target, which is 100 kgf in front, and 80 kgf left and 120 kgf right at the rear |

The *error* at the top of the screen is 0 for a perfect wheel. Each of the four measurements is taken at each spoke as a share of its tolerance, with tension's doubled. The error is ten times the sum of their squares, rounded down.

## What's proved
- A wheel passes exactly when all four measurements are within those tolerances. Its list of faults has each one that's true, and no other.
- The coach's turn can always be made, and lowers the error. The advice that the stand holds is always for the wheel as it is now. The coach has no advice for a wheel that passes.
- Any turn can be taken back, and that gives exactly the same wheel.
- Tightening a spoke pulls the rim toward its side and toward the hub, for three spokes each way. It raises the tension of that spoke and the two beside it, and lowers that of the next two. No tension ever falls to zero.

## What's only tested
- That the coach has advice for every failing wheel, so that following it always ends in a pass. A test works out numerically how bad a wheel that no turn helps could be, and finds that it's within every tolerance. This is also checked each time you ask.
- That the coach doesn't loosen a slack spoke or tighten an overtight one.
- That the error is worked out as described above.
- The lessons, the keys and all that's drawn, including the wording of the verdict and the advice. One test passes all seven lessons by doing just what the screen says.

## The code
| In src/ | What it has |
|-|-|
| wheel.stet | The physical model |
| inspection.stet, score.stet | The tolerances and faults, and the error |
| coach.stet, lessons.stet | The advice, and the wheels to practice on |
| app.stet, rotation.stet | The state of the stand |
| view.stet, traces.stet, plot.stet, wording.stet, help.stet | The screen and the keys |
| main.stet | Taking over the terminal |
