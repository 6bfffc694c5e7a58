import random
import ./inspection { faults }
import ./sample_wheels { with_run }
import ./score { deviation, squares_per_point }
import ./wheel { Hub, Nipple, Spoke }

// Asks for advice, and checks it against the wheel itself. Returns none if there's no advice.
fn follow_once(wheel: Wheel) -> Wheel? {
  advice = try advise(wheel)
  turn = advice.turn
  after = wheel.turned(turn) else panic("the nipple can't be turned")
  expect error(after) < error(wheel)
  expect squares(after, advice.main_benefit(wheel)) < squares(wheel, advice.main_benefit(wheel))

  // The coach doesn't make a dangerous spoke more dangerous by turning it.
  if turn.direction is :loosen { expect wheel.tension(turn.spoke) >= 800 }
  if turn.direction is :tighten { expect wheel.tension(turn.spoke) <= 1200 }
  after
}

fn follow_to_the_end(start: Wheel) -> Wheel {
  var wheel = start
  while follow_once(wheel) is some(after) { wheel = after }
  wheel
}

test "the coach goes straight to a loose spoke, or a tight one" {
  var wheel = Wheel { hub: each(Hub.all) }
  spoke = each(0, 13, 31)
  wheel.nipples[spoke] = -8
  expect advise(wheel)?.turn == some(Turn { spoke, direction: :tighten })
  wheel.nipples[spoke] = 6
  expect advise(wheel)?.turn == some(Turn { spoke, direction: :loosen })
}

test "the coach leaves a passing wheel alone, even if it could be better" {
  var wheel = Wheel { hub: :front }
  wheel.nipples[4] = 2
  expect error(wheel) > 0 and advise(wheel) is none
}

test "the coach says which measurement its advice is for" {
  slack = Wheel { hub: :front, nipples: [-5; 32] }
  expect advise(slack).map(advice => advice.main_benefit(slack)) == some(:tension)

  var bent = Wheel { hub: :front }
  (bent.nipples[4], bent.nipples[5], bent.nipples[6]) = (2, -2, 2)
  expect advise(bent).map(advice => advice.main_benefit(bent)) == some(:wobble)
}

test "the coach doesn't name a measurement that's worse as a whole, for one reading that's better" {
  var wheel = Wheel { hub: :rear }
  for (spoke, nipple) in [(20, 3), (22, 1), (23, 3), (26, 3), (27, -1)] {
    wheel.nipples[spoke] = Nipple(nipple)
  }

  // This turn eases an overtight neighbor, but takes its own spoke further from its target.
  advice = try advise(wheel)
  expect advice.turn == Turn { spoke: 24, direction: :loosen }
  expect squares(advice.outcome, :tension) > squares(wheel, :tension)
  expect advice.main_benefit(wheel) == :wobble
}

test "the coach doesn't ease a wobble by making spokes dangerous, or by adding a hop" {
  wheel = with_run(each([Nipple(-3), 0, 0, 3], [Nipple(-3), 0, -3, 0]))
  expect faults(wheel) == [:wobble]
  expect faults(try follow_once(wheel)) == [:wobble]
}

test "the coach doesn't loosen a safe spoke until it's slack, just because another one is" {
  wheel = with_run([2, -4, -1, -3, 3])
  advice = try advise(wheel)
  expect advice.turn.direction is :tighten or advice.outcome.tension(advice.turn.spoke) >= 800
}

test "the coach still has advice when every turn that helps adds a fault" {
  var wheel = Wheel { hub: :front }
  (wheel.nipples[9], wheel.nipples[10], wheel.nipples[19], wheel.nipples[27]) = (-3, 1, -4, -2)
  expect faults(wheel) == [:slack]
  expect faults(try follow_once(wheel)) == [:wobble] and passes(follow_to_the_end(wheel))
}

test "advice on any wheel is safe and lowers the error" (wheel: Wheel) {
  expect (follow_once(wheel) is none) == passes(wheel)
}

test "the coach trues a wheel whose nipples are all at the ends of their threads" {
  var wheel = Wheel { hub: each(Hub.all) }
  (left, right) = each((-10, -10), (8, 8), (-10, 8), (8, -10))
  set_time_limit(120s)
  for spoke in 0..32 {
    wheel.nipples[spoke] = Nipple(if spoke % 2 == 0 { left } else { right })
  }

  expect passes(follow_to_the_end(wheel))
}

test "the coach trues a wheel that was turned at random" {
  var wheel = Wheel { hub: each(Hub.all) }, rng = random.new(each(0..4))
  set_time_limit(120s)
  for spoke in 0..32 { wheel.nipples[spoke] = Nipple(rng.below(19) - 10) }
  expect passes(follow_to_the_end(wheel))
}

test "taking all the advice on one loose spoke tightens it until the wheel passes" {
  var loose = Wheel { hub: :front }, mended = Wheel { hub: :front }
  (loose.nipples[9], mended.nipples[9]) = (-8, -3)
  expect after_all_advice(loose) == (mended, 5)
}

// coach_proof/ proves that the coach can't get stuck. The rest of this file checks that by another
// route, which shares no code with the proof, and asks for a margin.
//
// The weighted readings are A x, where x is the nipples. So their squares add up to x Q x, where
// Q = A'A, and a quarter turn of spoke j changes that sum by Q[j][j] plus or minus 2 g[j], where
// g = Q x. If neither direction gains a whole point, |g[j]| < (Q[j][j] + a point) / 2. That limits
// x = Q^-1 g, and so every reading. If those limits are within tolerance, a stuck wheel passes.
//
// A nipple at the end of its thread limits g[j] on one side only. Such a wheel would be the lowest
// point, within the threads, of the bowl x Q x / 2 - d x, for some d that's within those limits.
// But the bowl's lowest point is Q^-1 d, so it's enough that no such point reaches a thread's end.

type Matrix = List<List<F64>>

// One reading's row of A, before it's weighted.
fn response(hub: Hub, measure: Measure, at: Spoke) -> List<Int> {
  List.filled_by(32, spoke => {
    var wheel = Wheel { hub }
    wheel.nipples[spoke] = 1
    deviation(wheel, measure, at)
  })
}

fn squares_matrix(hub: Hub) -> Matrix {
  var q = List.filled(32, List.filled(32, 0.0))
  for measure in Measure.all {
    for at in 0..32 {
      row = response(hub, measure, at).map(change => F64(change * measure.weight))
      for i in 0..32 {
        for j in 0..32 { q[i][j] += row[i] * row[j] }
      }
    }
  }

  q
}

// Gauss-Jordan elimination. Every pivot is positive only if the matrix is a bowl.
fn inverse(matrix: Matrix) -> Matrix {
  var rows = List.filled_by(32, i => {
    matrix[i] + List.filled_by(32, j => if i == j { 1.0 } else { 0.0 })
  })

  for pivot in 0..32 {
    expect rows[pivot][pivot] > 1.0
    unit = rows[pivot].map(value => value / rows[pivot][pivot])
    for edit row in rows {
      factor = row[pivot]
      for j in 0..64 { row[j] -= factor * unit[j] }
    }

    rows[pivot] = unit
  }

  rows.map(row => copy row[32..])
}

// The most that `row` times x can be, either way, on a wheel that no turn helps.
fn largest_when_stuck(row: [Int], q: Matrix, q_inverse: Matrix) -> F64 {
  var largest = 0.0
  for j in 0..32 {
    var per_slope = 0.0
    for i in 0..32 { per_slope += F64(row[i]) * q_inverse[i][j] }
    largest += per_slope.abs() * (q[j][j] + F64(squares_per_point)) / 2.0
  }

  largest
}

test "every reading is linear in the nipples" (wheel: Wheel, measure: Measure, at: Spoke) {
  var total = 0
  for spoke, change in response(wheel.hub, measure, at) { total += change * wheel.nipples[spoke] }
  expect deviation(wheel, measure, at) == total
}

test "a wheel that no turn helps is within every tolerance" {
  hub = each(Hub.all)
  q = squares_matrix(hub)
  q_inverse = inverse(q)
  for at in 0..32 {
    nipple = List.filled_by(32, spoke => if spoke == at { 1 } else { 0 })
    expect largest_when_stuck(nipple, q, q_inverse) < 7.0
    for measure in Measure.all {
      largest = largest_when_stuck(response(hub, measure, at), q, q_inverse)
      expect largest < 0.95 * F64(measure.tolerance)  // The margin is far more than any rounding.
    }
  }
}
