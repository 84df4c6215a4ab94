// Reports with --what-if, and what's printed for one that can't be used.
import server/scenarios { CommandResult, run_command, write_file }
import ./tool { one_act_midway, opens_tuesday, saved_report, with_tool }

test "a what-if fixes a job's time, is shown in the heading, and passes the check" with scenarios {
  with_tool(() => {
    result = run_command(`one-act -n 5000 --check --what-if "Sew costumes=6d"`)
    expect result.exit_code == 0
      and result.stderr == "odds: every trial agrees with the plain version\n"
    expect result.stdout.contains("""
      8 jobs, 5,000 trials, seed 1
      What if: Sew costumes takes 6d
      """)
    expect result.stdout.contains("ODDS OF BEING READY: 93.3% (range 92.5-94.0%)")
    expect result.stdout == saved_report("one-what-if")
  })
}

test "what-ifs are shown in the order given, and spelled as the report would" with scenarios {
  with_tool(() => {
    result = run_command(
      `one-act -n 2000 --seed 7 --all --what-if " SEW COSTUMES = 5.5d " `
        + `--what-if "build the set=30h"`
    )
    expect result.exit_code == 0 and result.stderr == ""
    expect result.stdout.contains("""
      What if: Sew costumes takes 5d 4h
      What if: Build the set takes 3d 6h
      """)
    expect result.stdout == saved_report("two-what-ifs")
  })
}

test "a what-if is the time left for a job under way, and a job still keeps to its date"
    with scenarios {
  with_tool(() => {
    write_file("midway", one_act_midway)
    result = run_command(
      `midway -n 5000 --all --check --what-if "Sew costumes=3d" --what-if "Hang lights=1d 4h"`
    )
    expect result.exit_code == 0
      and result.stderr == "odds: every trial agrees with the plain version\n"
    expect result.stdout.contains("""
      What if: Sew costumes takes 3d
      What if: Hang lights takes 1d 4h
      """)
    expect result.stdout.contains("""
      HOW OFTEN EACH DATE IS ON THE CRITICAL PATH
        Job          Not before             When late       Range  When on time       Range
        Hang lights  Thu 11 Feb 2027 13:00      80.2%  71.3-86.8%         88.9%  88.0-89.8%
      """)
    expect result.stdout == saved_report("what-ifs-midway")
  })
}

test "every job may have a what-if, even one with = in its name" with scenarios {
  with_tool(() => {
    write_file(
      "show",
      """
        show:   Relativity
        starts: 2027-03-01
        opens:  2027-03-04 19:30
        hours:  10:00-16:00

        Build the wall    | 1d | 2d | 3d
        Paint the E=mc2   | 1d | 1d | 2d | Build the wall
        Hang the #1 boom  | 2d | 3d | 5d
        Notes             | 0  | 2h | 1d | Paint the E=mc2, Hang the #1 boom
        """,
    )
    result = run_command(
      `show -n 100 --what-if "Paint the E=mc2=9h" --what-if Notes=0 `
        + `--what-if "Build the wall=2d" --what-if "Hang the #1 boom=3.5d"`
    )
    expect result.exit_code == 0 and result.stderr == ""
    expect result.stdout.contains("""
      What if: Paint the E=mc2 takes 1d 3h
      What if: Notes takes 0
      What if: Build the wall takes 2d
      What if: Hang the #1 boom takes 3d 3h
      """)
    expect result.stdout == saved_report("what-if-for-every-job")
  })
}

test "a what-if that can't be used is quoted, and gets no report" with scenarios {
  (earlier, given, reason) = each(
    ("", "Sew curtains=6d", `there's no job named "Sew curtains"`),
    (
      "",
      "Sew costumes=6 weeks",
      `can't use "6 weeks" as a duration. Write one such as 45m, 1.5d or 2h 30m`,
    ),
    ("", "Sew costumes", `it has no "=". Write it as in "Build the revolve=7d 4h"`),
    (
      `--what-if "Sew costumes=6d" --what-if Design=2d`,
      "sew costumes=5d",
      `"Sew costumes" already has a what-if`,
    ),
    ("", "Sew costumes=3d", `it's outside the estimates for "Sew costumes", which are 4d to 10d`),
  )

  with_tool(() => {
    expect run_command("one-act -n 100 {earlier} --what-if '{given}'")
      == CommandResult { exit_code: 2, stderr: "odds: --what-if \"{given}\": {reason}\n" }
  })
}

test "a file that's refused is still refused, whatever its what-if" with scenarios {
  with_tool(() => {
    write_file("show", opens_tuesday + "A | {each("3h | 2h | 1h", "0 | 1h | 4294967295m")}")
    refusal = run_command("show")
    expect refusal.exit_code == 1
    expect run_command("show --what-if {each("A=1h", "B=1h", "A")}") == refusal
  })
}

test "a what-if that shortens the longest schedule leaves the calendar and the warnings alone"
    with scenarios {
  with_tool(() => {
    write_file("show", opens_tuesday + "closed: 2027-02-04 2027-03-01\nBuild | 1d | 2d | 6d")
    (before, after) = (run_command("show -n 40"), run_command("show -n 40 --what-if Build=1d"))
    expect before.stdout.contains("Closed: Thu 4 Feb 2027\n")
    expect before.stderr.ends_with("change nothing: 2027-03-01\n")
    expect after.stdout.lines()[..2] == before.stdout.lines()[..2]
    expect after.stdout.lines()[3..10] == before.stdout.lines()[2..9]
    expect after.stderr == before.stderr
  })
}

test "a what-if may begin with a dash, and can't send control codes to the terminal"
    with scenarios {
  with_tool(() => {
    write_file("show", opens_tuesday + "-A\u{1b}[2J | 1h | 2h | 3h")
    expect run_command("show -n 40 --what-if '-A\u{1b}[2J=1h'").stdout.lines()[2]
      == "What if: -A\u{fffd}[2J takes 1h"
    expect run_command("show --what-if 'B\u{1b}=1h'").stderr
      == "odds: --what-if \"B\u{fffd}=1h\": there's no job named \"B\u{fffd}\"\n"
  })
}

test "a job that's done may have a what-if of 0" with scenarios {
  with_tool(() => {
    write_file("midway", one_act_midway)
    result = run_command(`midway -n 1000 --what-if design=0 --what-if "Paint the set=1d 4h"`)
    expect result.exit_code == 0 and result.stderr == ""
    expect result.stdout.contains("What if: Design takes 0\nWhat if: Paint the set takes 1d 4h\n")
    expect result.stdout == saved_report("what-if-for-a-done-job")
  })
}

test "a what-if for a job under way is refused if it's outside the time left" with scenarios {
  with_tool(() => {
    write_file("midway", one_act_midway)
    reason = `it's outside the time that "Sew costumes" has left, which is 1d to 5d`
    expect run_command(`midway -n 100 --what-if "Sew costumes=6d"`)
      == CommandResult { exit_code: 2, stderr: "odds: --what-if \"Sew costumes=6d\": {reason}\n" }
  })
}
