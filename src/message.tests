import ./inspection { Fault }
import ./stand { in_one_line }

// A turn changes five tensions: three one way, and two the other.
test "the longest warning that a turn could need fits in the rows that are kept for it" {
  (three, two): (List<Spoke>, List<Spoke>) = ([20, 21, 22], [19, 23])
  rim: List<Fault> = [:wobble, :hop, :off_center]
  cost =
    each(Cost { slack: three, overtight: two, rim }, Cost { slack: two, overtight: three, rim })
  (columns, rows) = each((80, 1), (56, 2), (40, 2))
  text = warning_text(Wheel { hub: :front }, cost)
  var session = ui.Session.new((columns, rows))
  frame = session.render((edit provider) => with ui.View = edit provider { ui.text(text) })
  expect in_one_line(frame.text()) == text and text.ends_with("overtight, wobble, hop, off center.")
}
