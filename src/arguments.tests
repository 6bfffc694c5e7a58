// The command line. These run main on a simulated machine, with no terminal.
import server/scenarios { CommandResult, run_command }
import ./main

test "--help prints the usage, and needs no terminal" with scenarios {
  scenarios.run(main.main, autostart: false, () => {
    expect run_command("--help") == CommandResult {
      exit_code: 0,
      stdout: "usage: truing-stand\n"
        + "Teaches you to true a bicycle wheel, on a simplified model of one.\n  -h, --help\n",
    }
  })
}

test "an operand is refused, and that needs no terminal" with scenarios {
  scenarios.run(main.main, autostart: false, () => {
    expect run_command("12") == CommandResult {
      exit_code: 2,
      stderr: "truing-stand: it doesn't take any operands (see --help)\n",
    }
  })
}
