// What help says, and what the keys and the wheel do while it's open.
import ./key_codes { escape, page_down }
import ./stand { Stand, dialog_words, in_one_line }

test "help explains the model, and keeps keys from the wheel until it's closed" {
  var stand = Stand.new()
  before = stand.press("")
  page = stand.press("?tn")
  expect page.contains("The model is simplified.") and page.contains("Press Esc or ? to go back.")
  expect stand.press(each("?", escape)) == before
}

test "the wheel keeps spinning behind help" {
  var stand = Stand.new()
  _ = stand.press("?")
  _ = stand.wait(38)  // This is about three seconds.
  screen = stand.press("?")
  expect screen.contains("Gauge at R6 ") and screen.contains("Error 678 ")
}

test "q quits from help" {
  var stand = Stand.new()
  _ = stand.press("?q")
  expect stand.session.has_quit()
}

test "help lists h" {
  expect Stand.new().press("?").contains("h      hand this wheel in")
}

test "help lists f, and the bottom line of keys doesn't" {
  var stand = Stand.new()
  expect stand.press("").lines()[23].trim()
    == "space spin  ←→ spoke  t tighten  l loosen  c coach  n next  ? help  q quit"
  expect dialog_words(stand.press("?")).contains(
    " f follow the coach for one turn, but never a turn that has a cost. "
      + "After a warning, make that turn yourself with t, l or an arrow "
  )
}

test "help lists j, and all of it still fits on 80 by 24" {
  page = dialog_words(Stand.new().press("?"))
  expect page.contains(" j take on a customer's wheel") and page.ends_with("on a perfect wheel.")
}

// The words on a screen that help fills, without its border and line breaks.
fn help_words(screen: Str) -> Text { in_one_line(screen.replace("│", " ").replace("┃", " ")) }

test "on a small screen, help opens on all that it says of the model, and how to see the rest" {
  var stand = Stand.new(each((78, 22), (60, 20), (56, 18), (40, 12)))
  page = help_words(stand.press("?"))
  expect page.contains(
    "The model is simplified. Every quarter turn has the same effect, spokes don't twist or stick, "
      + "and the rim has no dents. A real wheel is less forgiving, so use its maker's tensions."
  )

  expect page.contains("Press Esc or ? to go back.") and page.contains("Page Down")
  expect help_words(stand.press(page_down.repeat(4))).contains("is 0 on a perfect wheel.")
}
