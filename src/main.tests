// These tests run the real main on a fake terminal. Time is simulated, so waiting takes no time.
import sockets { FakeSignals }
import system { FakeEnv, FakeLog, FakeStdin, FakeStdout }
import unix { FakeTerminal }
import ./key_codes { escape }

with Env = FakeEnv.new(),
  Log = FakeLog.new(),
  Signals = FakeSignals.new(),
  Stdin = FakeStdin { input: [], stays_open: true },
  Stdout, Console = FakeStdout.new(),
  Terminal = FakeTerminal.new()

test "q quits, and the terminal is put back" {
  // If the q were lost, the program would rightly keep running.
  run_as_written()
  Stdin.after(1s, "t")
  Stdin.after(2s, "q")
  expect main() == 0 and Terminal.mode is :normal
  expect Stdout.out.contains("Simplified model")
}

test "Ctrl-C isn't a success" {
  run_as_written()
  Stdin.after(1s, "\x03")
  expect main() == 130
}

test "the terminal is put back after SIGTERM" {
  run_as_written()  // If the signal were lost, the program would rightly keep running.
  Signals.after(1s, :term)
  _ = main()
  expect Terminal.mode is :normal and Signals.exit_signal == :term
}

test "it says so if there's no terminal" {
  Terminal.attached = false
  expect main() == 1 and Log.lines.any(line => line.contains("can't use the terminal"))
}

// Runs the program, sending each piece at once, a second after the last. Returns its exit code, and
// what it printed once it had left its own screen.
fn run_typing(pieces: [Str]) -> (u8, Text) {
  run_as_written()
  for index, keys in pieces { Stdin.after(1s * (index + 1), keys) }
  exit_code = main()
  expect Terminal.mode is :normal
  output = Stdout.out.utf8() else panic("the output isn't text")
  (_, some(printed)) = output.cut_text("\x1b[?1049l") else panic("it didn't leave its screen")
  (exit_code, printed)
}

test "each wheel's latest card is printed in order, whatever was done to it afterward" {
  (key, exit_code) = each(("q", u8(0)), ("\x03", u8(130)))
  expect run_typing(["3h", escape, "21ctttttth", escape, "lhhtR", key])
    == (exit_code, "Lesson 1: Pass, turns 7, hints 1\nLesson 3: Fail, turns 0, hints 0\n")
}

test "the card that's up is printed too, and Ctrl-Z does nothing to it" {
  (key, exit_code) = each(("q", u8(0)), ("\x03", u8(130)))
  expect run_typing(["ctttttth\x1a", key]) == (exit_code, "Lesson 1: Good, turns 6, hints 1\n")
}

test "the cards are printed after SIGTERM, SIGINT, SIGHUP or SIGQUIT" {
  Signals.after(2s, each(:term, :int, :hup, :quit))
  expect run_typing(["h"]).1 == "Lesson 1: Fail, turns 0, hints 0\n"
}

test "README.md's first wheel prints the line that it shows" {
  expect run_typing(["c", "ttttt", "h", "q"]) == (0, "Lesson 1: Pass, turns 5, hints 1\n")
}

test "a run with no h prints nothing" { expect run_typing(["ctttttq"]) == (0, "") }

test "lessons are printed before jobs, and a job that wasn't handed in isn't printed" {
  expect run_typing([
    "j12\rh",
    escape,
    "j3\rh",
    escape,
    "j4\r1cttttth",
    escape,
    "th",
    escape,
    "tRq",
  ])
    == (
      0,
      "Lesson 1: Good, turns 6, hints 1\nJob 3: Fail, turns 0, hints 0\n"
        + "Job 12: Fail, turns 0, hints 0\n",
    )
}

test "while a job's number is asked for, Ctrl-C works, and q and Ctrl-Z don't" {
  expect run_typing(["hhjq\x1a", "\x03"]) == (130, "Lesson 1: Fail, turns 0, hints 0\n")
}

test "a job that's passed by f is printed with each turn and hint" {
  expect run_typing(["j12\r", "f".repeat(15), "hq"]) == (0, "Job 12: Pass, turns 15, hints 15\n")
}

// These end with a late Ctrl-C, so that a lost q fails the test and doesn't hang it.
test "Esc and a quick j cancel one number, and ask for another" {
  expect run_typing(["j7{escape}j12\r", "h", "{escape}q", "\x03"])
    == (0, "Job 12: Fail, turns 0, hints 0\n")
  expect Stdout.out.contains("1,908")
}

test "Esc closes any dialog, and a key that comes with it then does its usual job" {
  dialog = each("?", "j7", "h")
  (keys, exit_code, printed) = each(
    ("hq", 0, "Lesson 1: Fail, turns 0, hints 0\n"),
    ("fffffhq", 0, "Lesson 1: Pass, turns 5, hints 5\n"),
    ("]thq", 0, "Lesson 1: Fail, turns 1, hints 0\n"),
    ("{escape}chq", 0, "Lesson 1: Fail, turns 0, hints 1\n"),
    ("{escape}[Ahq", 0, "Lesson 1: Fail, turns 1, hints 0\n"),
    ("{escape}OBhq", 0, "Lesson 1: Fail, turns 1, hints 0\n"),
    ("h{escape}\x03q", 130, "Lesson 1: Fail, turns 0, hints 0\n"),
  )

  expect run_typing(["{dialog}{escape}{keys}", "\x03"]) == (u8(exit_code), printed)
}

test "the Esc that begins an arrow's code, or Page Up's or Page Down's, isn't a key" {
  code = each("[A", "[B", "[C", "[D", "OA", "[5~", "[6~")
  expect run_typing(["j1{escape}{code}2\rhq", "\x03"]) == (0, "Job 12: Fail, turns 0, hints 0\n")
}
