// The command's options and exit codes, and what it may send to a terminal.
import server/scenarios { CommandResult, run_command, write_file }
import ./tool { opens_tuesday, saved_report, with_tool }

test "a seed reproduces its report, and another seed has other odds" with scenarios {
  with_tool(() => {
    first = run_command("one-act -n 1000 --seed 7")
    expect first.exit_code == 0
    expect run_command("one-act -n 1000 --seed 7") == first
    expect first.stdout.lines()[9].starts_with("ODDS OF BEING READY")
    expect run_command("one-act -n 1000 --seed 8").stdout.lines()[9] != first.stdout.lines()[9]
  })
}

test "a missing file or a wrong option exits with 2" with scenarios {
  with_tool(() => {
    expect run_command("x")
      == CommandResult { exit_code: 2, stderr: "odds: \"x\": no such file or folder\n" }
    for arguments in ["", "one-act -n 0", "one-act --seed -1"] {
      expect run_command(arguments).exit_code == 2
    }
  })
}

test "a file can't send control codes to the terminal" with scenarios {
  with_tool(() => {
    write_file("good", opens_tuesday + "show: \u{1b}[31mRed\nA\u{1b}[2J | 1h | 2h | 3d")
    write_file("bad", opens_tuesday + "A | 1h | 2h | 3h | \u{1b}[31mB")
    expect run_command("good -n 40").stdout.starts_with("\u{fffd}[31mRed opens")
    expect not run_command("good -n 40").stdout.contains("\u{1b}")
    expect run_command("bad").stderr.contains("named \"\u{fffd}[31mB\"")
  })
}

test "a file that was saved on Windows is read, with its durations in any form" with scenarios {
  with_tool(() => {
    lines = [
      "\u{feff}// Saved on Windows",
      "Starts: 2027-02-01",
      "OPENS: 2027-02-03 14:00",
      "hours: 10:00-17:00",
      "",
      "Focus | 0.33h | .5d | 1d4h | HANG, patch",
      "Hang | 1d | 2d .4h | 2d0.9h",
      "Patch | 90m | 1.25d | 2d 1h 5m |",
    ]
    write_file("show.txt", lines.join("\r\n") + "\r\n")
    expect run_command("show.txt -n 1000 --all")
      == CommandResult { stdout: saved_report("saved-on-windows") }
  })
}
