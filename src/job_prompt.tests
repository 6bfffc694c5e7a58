import ./key_codes { backspace, escape, right, up }
import ./stand { Stand, dialog_words, least_sizes }

test "digits and Backspace edit the number, and Enter opens it, with no lesson opened on the way" {
  var stand = Stand.new()
  for (keys, typed) in [
    ("j", ""),
    ("1", "1"),
    ("3", "13"),
    (each(backspace, "\x08"), "1"),
    ("2", "12"),
  ] {
    screen = stand.press(keys)
    expect screen.contains("9999: {typed}_") and screen.contains("One loose spoke")
  }

  opened = stand.press("\r")
  expect opened.contains("Job 12, rear wheel") and opened.contains(" FAIL ")
  expect opened == Stand.new().press("2tj0012\r")
}

test "zero is refused with a message, which goes when the number is edited" {
  var stand = Stand.new()
  expect stand.press("j" + each("0", "000", "00001") + "\r").contains("There's no job 0.")
  expect not stand.press(backspace).contains("no job 0")
  expect stand.press("7\r").contains("Job 7, front wheel")
}

test "cancelling leaves the wheel and its advice as they were" {
  var stand = Stand.new()
  before = stand.press(each("c", "c "))
  _ = stand.press("j0\r")
  _ = stand.wait(20)
  expect stand.press(escape) == before
  expect stand.press("cj").contains("9999: _") and stand.app.work.hints == 1
}

test "other keys do nothing" {
  var stand = Stand.new()
  asking = stand.press("j{backspace}5")
  expect stand.press("tlcfhjnpqR? ][-\t{right}{up}") == asking and not stand.session.has_quit()
}

test "Enter alone opens the lowest job that hasn't been opened, by any key" {
  var stand = Stand.new()
  expect stand.press("j\rp").contains("Job 1, front wheel")
  expect stand.press("Rj\r").contains("Job 2, rear wheel")
  expect stand.press("nj5\r1j\r").contains("Job 4, rear wheel")
  expect stand.press("j9{backspace}\r").contains("Job 6, rear wheel")
}

test "a fifth digit is ignored" {
  expect Stand.new().press("j99999\rn").contains("Job 9999, front wheel")
  expect Stand.new().press("j12345{backspace}\r").contains("Job 123, front wheel")
}

test "the typed number and its refusal are whole on the smallest screens with traces" {
  screen = Stand.new(each(least_sizes)).press("j0000\r")
  expect screen.contains("Simplified model")
  expect dialog_words(screen)
    == "Job number, 1 to 9999: 0000_ There's no job 0. Enter opens it, and Esc cancels. "
      + "Enter alone opens the lowest job not yet opened."
}
