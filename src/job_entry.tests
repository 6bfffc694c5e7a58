test "Enter alone finds even the last job, and is refused once there's none left" {
  var entry = JobEntry.new()
  expect entry.submit(job => job < 9999) == 9999 and entry.refusal is none
  expect entry.submit(_ => true) is none and entry.refusal == :none_new
}

test "every number from 1 to 9999 can be typed" {
  for number in 1..=9999 {
    var entry = JobEntry.new()
    for digit in "{number}".bytes { entry.add_digit(Int(digit - '0')) }
    expect entry.submit(_ => true) == number
  }
}
