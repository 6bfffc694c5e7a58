import ./key_codes { escape, page_down, right }
import ./sample_wheels { five_reasons }
import ./stand { Stand, least_sizes }

fn coach_takes(turns: Int) -> Text { "The coach takes {turns} turns to pass the starting wheel." }

test "finer work earns a better grade, and each card says what the next one needs" {
  var stand = Stand.new()
  expect stand.card(after: "cttttt")
    == "Grade: Pass 5 turns and 1 hint. {coach_takes(5)} Short of Good: "
      + "wobble 0.30 mm against 0.20 mm tension down to 80% against 85%"
  expect stand.card(after: "t")
    == "Grade: Good 6 turns and 1 hint. {coach_takes(5)} Short of Excellent: "
      + "wobble 0.20 mm against 0.10 mm tension down to 86% against 90%"
  expect stand.app.wheel().hop(9) == 100
  expect stand.card(after: "t") == "Grade: Excellent 7 turns and 1 hint. {coach_takes(5)}"
}

test "the card leaves out a refused turn, and asking that gave no new advice" {
  expect Stand.new().card(after: "2ccttlllllc")
    == "Grade: Pass 6 turns and 1 hint. {coach_takes(4)} Short of Good: "
      + "wobble 0.30 mm against 0.20 mm tension up to 120% against 115%"
}

test "a Fail gives the verdict's reasons, and what misses a Pass" {
  set_time_limit(120s)
  expect Stand.new(each(least_sizes + [(80, 24)])).card(after: "5")
    == "Grade: Fail 32 spokes dangerously slack, though the rim is true 0 turns and 0 hints. "
      + "{coach_takes(64)} Short of Pass: tension down to 67% against 80%"
}

test "centering alone can hold a wheel back" {
  expect Stand.new().card(after: "7" + "ll]".repeat(16))
    == "Grade: Pass 32 turns and 0 hints. {coach_takes(26)} Short of Good: "
      + "centering 0.32 mm against 0.30 mm"
}

test "after a restart, the card has the new turns and all the hints" {
  expect Stand.new().card(after: "ctttttR" + right.repeat(9) + "ttttttt")
    == "Grade: Excellent 7 turns and 1 hint. {coach_takes(5)}"
}

test "the longest card is whole on the smallest screens with traces" {
  var stand = Stand.holding(:loose_spoke, five_reasons, each(least_sizes))
  expect stand.card()
    == "Grade: Fail 21 spokes dangerously slack, 11 spokes overtight, wobble, hop, off center "
      + "306 turns and 0 hints. {coach_takes(5)} Short of Pass: "
      + "wobble 3.24 mm against 0.30 mm hop 1.91 mm against 0.30 mm centering 4.95 mm against 0.50 mm "
      + "tension down to 19% against 80%, and up to 139% against 120%"
}

test "no other key works while the card is up, and closing it leaves everything as it was" {
  var stand = Stand.new()
  before = stand.press(each("", "c", "c "))
  card = stand.press("h")
  expect stand.press("tlcfR12jnp? ][\r\t{right}{page_down}") == card and stand.wait(20) == card
  expect stand.press(each(escape, "h")) == before
}

test "q quits from the card" {
  var stand = Stand.new()
  _ = stand.press("hq")
  expect stand.session.has_quit()
}
