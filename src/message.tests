// What the message says of a wheel that passes, and the room that it needs. The other messages are
// in advice.tests, warnings.tests, refusals.tests and briefings.tests.
import ./inspection { Fault }
import ./stand { Stand, in_one_line, least_sizes, least_sizes_for_words }

test "only a wheel with no error is called perfect" {
  var stand = Stand.new()
  expect stand.press("cttttttt").contains("ready to ride. For a perfect one, chase the error")
  expect stand.press("t").contains("It's perfect.\nPress n for the next lesson: One tight spoke.")
}

test "the apprenticeship isn't finished while any one lesson's wheel fails" {
  unfinished = each(Lesson.all)
  var stand = Stand.new()
  for lesson in Lesson.all {
    if lesson != unfinished { stand.hold(lesson, [0; 32]) }
  }

  step = if unfinished is :off_center {
    "n for the next lesson"
  } else {
    "{Int(unfinished) + 1} to go back and finish"
  }

  expect stand.press("").contains("Press {step}: {unfinished.title}.")
}

test "each message on a passing wheel mentions h" {
  var stand = Stand.new(each(least_sizes + least_sizes_for_words))
  for keys in ["cttttct", "c", "t"] {
    expect in_one_line(stand.press(keys)).contains("Press h to hand this in.")
  }
}

// A turn changes five tensions: three one way, and two the other.
test "the longest warning that a turn could need fits in the rows that are kept for it" {
  (three, two): (List<Spoke>, List<Spoke>) = ([20, 21, 22], [19, 23])
  rim: List<Fault> = [:wobble, :hop, :off_center]
  cost =
    each(Cost { slack: three, overtight: two, rim }, Cost { slack: two, overtight: three, rim })
  (columns, rows) = each((80, 1), (56, 2), (40, 2))
  text = warning_text(Wheel { hub: :front }, cost)
  var session = ui.Session.new((columns, rows))
  frame = session.render((edit provider) => with ui.View = edit provider { ui.text(text) })
  expect in_one_line(frame.text()) == text and text.ends_with("overtight, wobble, hop, off center.")
}
