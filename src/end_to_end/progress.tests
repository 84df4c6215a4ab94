// Reports on a show that's under way, or that waits for a date.
import server/scenarios { CommandResult, run_command, write_file }
import ./tool { one_act_midway, saved_report, with_tool }

test "a show in mid-production has its odds from today, and they pass the check" with scenarios {
  with_tool(() => {
    write_file(
      "show.txt",
      """
        show:   The Bear
        starts: 2027-02-01
        today:  2027-02-09
        opens:  2027-02-18 19:30
        closed: 2027-02-03 2027-02-15

        Design          | 1d | 2d   | 3d    |                            | done
        Build the set   | 3d | 4d   | 8d    | Design                     | Done
        Paint the set   | 1d | 1.5d | 3d    | Build the set              | left 2h, 4h, 1d 4h
        Hang lights     | 6h | 1d   | 2d    | Design                     | not before 2027-02-11 13:00
        Focus lights    | 3h | 4h   | 1d    | Hang lights, Paint the set |
        Sew costumes    | 4d | 6d   | 10d   | Design                     | left 1d, 2d 4h, 5d
        Fit costumes    | 4h | 1d   | 2d    | Sew costumes
        Dress rehearsal | 1d | 1d   | 2d 4h | Focus lights, Fit costumes
        """,
    )
    result = run_command("show.txt -n 5000 --check")
    expect result.exit_code == 0
      and result.stderr == "odds: every trial agrees with the plain version\n"
    expect result.stdout.contains("""
      8 jobs (2 done, 2 under way), 5,000 trials, seed 1

      CALENDAR
        Today: Tue 9 Feb 2027
        Work resumes: Tue 9 Feb 2027
        Working week: Mon Tue Wed Thu Fri, 09:00-17:00
        Closed: Mon 15 Feb 2027
        Working time before opening: 7d

      ODDS OF BEING READY: 92.6% (range 91.8-93.4%)
      """)
    expect result.stdout == saved_report("mid-production")
  })
}

test "a status that can't be right is refused, and gets no report" with scenarios {
  today = "starts: 2027-02-01\ntoday: 2027-02-03\nopens: 2027-02-12 19:30\n"
  (text, problem) = each(
    (
      today + "Design | 1d | 2d | 3d | | left 1h, 2h, 4h\nBuild | 1d | 2d | 3d | Design | done\n",
      `line 5: "Build" is done, but waits for "Design" (line 4), which isn't done`,
    ),
    (
      "starts: 2027-02-01\nopens: 2027-02-12 19:30\n"
        + "Design | 1d | 2d | 3d | | done\nBuild | 1d | 2d | 3d | Design\n",
      `line 3: "Design" is done, so "today" is needed, as in "today: 2027-02-09"`,
    ),
    (
      today
        + "Design | 1d | 2d | 3d | Budget | done\nBudget | 1d | 2d | 3d | Design | done\n"
        + "Build | 1d | 2d | 3d | Design\n",
      `jobs wait on each other in a circle: "Design" (line 4) waits for "Budget" (line 5), which waits for "Design"`,
    ),
    (
      today + "Build | 1d | 2d | 3d\nSteel arrives | 0 | 0 | 1h | | not before 2027-02-15\n",
      `line 5: a job with "not before" needs a shortest duration above 0`,
    ),
  )

  with_tool(() => {
    write_file("show.txt", text)
    expect run_command("show.txt -n 100")
      == CommandResult { exit_code: 1, stderr: "odds: show.txt: {problem}\n" }
  })
}

const early_today = `check "today", which is earlier than "starts" though work has begun`

test "a today in the wrong year gets a warning, and the report is still written" with scenarios {
  with_tool(() => {
    write_file("show.txt", one_act_midway.replace("today:  2027", "today:  2026"))
    result = run_command("show.txt -n 2000")
    expect result.exit_code == 0
    expect result.stderr == "odds: show.txt: warning: line 4: {early_today}: 2026-02-09\n"
    expect result.stdout.contains("""
        Today: Mon 9 Feb 2026
        Work begins: Mon 1 Feb 2027
      """)
    expect result.stdout == saved_report("today-in-the-wrong-year")
  })
}

test "work may be done or under way before the start, with a warning" with scenarios {
  with_tool(() => {
    write_file(
      "show.txt",
      """
        starts: 2027-02-01
        today: 2027-01-25
        opens: 2027-02-03 19:30
        Design | 5d | 6d | 9d | | done
        Build  | 1d | 1d | 2d | Design | left 1d, 3d, 4d
        Props  | 1h | 2h | 3h | Design | left 0, 0, 0
        """,
    )
    result = run_command("show.txt -n 100")
    expect result.exit_code == 0
    expect result.stderr == "odds: show.txt: warning: line 2: {early_today}: 2027-01-25\n"
    expect result.stdout.contains("""
      3 jobs (1 done, 2 under way), 100 trials, seed 1

      CALENDAR
        Today: Mon 25 Jan 2027
        Work begins: Mon 1 Feb 2027
      """)
    expect result.stdout == saved_report("begun-before-the-start")
  })
}

test "a date that ties with its job's waits is critical, and so are they" with scenarios {
  with_tool(() => {
    write_file(
      "show.txt",
      """
        starts: 2027-02-01
        opens: 2027-02-05 13:00
        Build   | 2d | 2d | 2d
        Plot    | 1d | 1d | 1d
        Fit up  | 2d | 2d | 2d | Build, Plot | not before 2027-02-03
        Tech    | 4h | 4h | 4h | Fit up      | NOT BEFORE 2027-02-04 19:00
        Posters | 1d | 1d | 1d |             | not before 2027-02-02 10:30
        """,
    )
    result = run_command("show.txt -n 100 --all")
    expect result.exit_code == 0 and result.stderr == ""
    expect result.stdout.contains("""
      HOW OFTEN EACH JOB IS ON THE CRITICAL PATH
        Job      When late  Range  When on time        Range  May overrun
        Build            -      -          100%  96.3-100.0%            0
        Fit up           -      -          100%  96.3-100.0%            0
        Tech             -      -          100%  96.3-100.0%            0
        Plot             -      -            0%     0.0-3.7%            0
        Posters          -      -            0%     0.0-3.7%            0

      HOW OFTEN EACH DATE IS ON THE CRITICAL PATH
        Job      Not before            When late  Range  When on time        Range
        Fit up   Wed 3 Feb 2027                -      -          100%  96.3-100.0%
        Tech     Thu 4 Feb 2027 19:00          -      -          100%  96.3-100.0%
        Posters  Tue 2 Feb 2027 10:30          -      -            0%     0.0-3.7%
      """)
    expect result.stdout == saved_report("tied-date")
  })
}

test "a date may be after opening, and one with no working time before it has no row"
    with scenarios {
  with_tool(() => {
    write_file(
      "show.txt",
      """
        starts: 2027-02-01
        today: 2027-02-06
        opens: 2027-02-12 19:30
        closed: 2027-02-15 2027-02-17
        Design | 1d | 2d | 3d | | done
        Build  | 1d | 2d | 3d | Design | not before 2027-02-02
        Sew    | 1d | 2d | 3d | Design | not before 2027-02-08 09:00
        Get in | 4h | 1d | 2d | Build, Sew | not before 2027-02-13
        """,
    )
    result = run_command("show.txt -n 100 --seed 7 --all")
    expect result.exit_code == 0 and result.stderr == ""
    expect result.stdout.contains("""
      HOW OFTEN EACH DATE IS ON THE CRITICAL PATH
        Job     Not before       When late        Range  When on time  Range
        Get in  Sat 13 Feb 2027       100%  96.3-100.0%             -      -
      """)
    expect result.stdout == saved_report("date-after-opening")
  })
}

test "a show whose jobs are all done gets no report" with scenarios {
  with_tool(() => {
    write_file(
      "show.txt",
      """
        starts: 2027-02-01
        opens: 2027-02-12 19:30
        today: 2027-02-10
        Build | 1d | 2d | 3d | | done
        Paint | 1d | 1d | 2d | Build | DONE
        """,
    )
    expect run_command("show.txt -n 100") == CommandResult {
      exit_code: 1,
      stderr: "odds: show.txt: all the jobs are done, so there are no odds to give\n",
    }
  })
}
