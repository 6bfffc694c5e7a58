import ./stand { Stand }

// The turns and the hints of the wheel in the stand, after these keys.
fn counts_after(keys: Str) -> (Int, Int) {
  var stand = Stand.new()
  _ = stand.press(keys)
  (stand.app.work.turns, stand.app.work.hints)
}

test "every quarter turn counts, even one that turns a spoke back, but a refused one doesn't" {
  expect counts_after("") == (0, 0) and counts_after("tl]l") == (3, 0)
  expect counts_after("t".repeat(12)) == (8, 0)
}

test "asking again is only a hint once the advice has gone" {
  expect counts_after("cc] c") == (0, 1)
  expect counts_after("ctc") == (1, 2) and counts_after("c1c") == (0, 2)
}

test "asking about a wheel that passes isn't a hint" { expect counts_after("ctttttc") == (5, 1) }

test "R sets the turns to zero, and keeps the hints" { expect counts_after("ctctR") == (0, 2) }

test "each lesson has its own counts" {
  expect counts_after("ctt2") == (0, 0) and counts_after("ctt2clR1") == (2, 1)
}
