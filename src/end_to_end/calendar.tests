// The calendar that a report shows, and what it counts as on time.
import server/scenarios { run_command, write_file }
import ./tool { opens_tuesday, saved_report, with_tool }

test "a show is ready if its work ends as the curtain rises, and not a minute later"
    with scenarios {
  with_tool(() => {
    write_file("just", opens_tuesday + "Build | 1d | 1d | 1d\nPaint | 3h | 3h | 3h | Build")
    write_file("over", opens_tuesday + "Build | 1d | 1d | 1d\nPaint | 181m | 181m | 181m | Build")
    expect run_command("just -n 40").stdout.starts_with("""
      The show opens on Tue 2 Feb 2027 at 12:00.
      2 jobs, 40 trials, seed 1

      CALENDAR
        Work begins: Mon 1 Feb 2027
        Working week: Mon Tue Wed Thu Fri, 09:00-17:00
        Closed: none
        Working time before opening: 1d 3h

      ODDS OF BEING READY: 100% (range 91.2-100.0%)
      40 trials on time, 0 late
      """)
    expect run_command("over -n 40").stdout.contains("READY: 0% (range 0.0-8.8%)")
  })
}

test "the small sample's report has its calendar before the odds" with scenarios {
  with_tool(() => {
    result = run_command("one-act -n 1000")
    expect result.exit_code == 0 and result.stderr == ""
    expect result.stdout.contains("""
      CALENDAR
        Work begins: Mon 1 Feb 2027
        Working week: Mon Tue Wed Thu Fri, 09:00-17:00
        Closed: Mon 15 Feb 2027
        Working time before opening: 13d

      ODDS OF BEING READY: 81.3% (range 78.7-83.6%)
      """)
    expect result.stdout == saved_report("one-act")
  })
}

test "the report shows a default calendar, and jobs with # in their names" with scenarios {
  with_tool(() => {
    write_file(
      "show",
      """
        starts: 2027-02-01
        opens: 2027-02-05 19:30
        // # Lighting closed: 2027-02-03
        #2 electric | 2d | 2d | 2d
        Hang the # 1 boom | 3d | 3d | 3d | #2 electric
        """,
    )
    result = run_command("show -n 100")
    expect result.exit_code == 0 and result.stderr == ""
    expect result.stdout.contains("""
      CALENDAR
        Work begins: Mon 1 Feb 2027
        Working week: Mon Tue Wed Thu Fri, 09:00-17:00
        Closed: none
        Working time before opening: 5d
      """)
    expect result.stdout.contains("""
        #2 electric                -      -          100%  96.3-100.0%            0
        Hang the # 1 boom          -      -          100%  96.3-100.0%            0
      """)
    expect result.stdout == saved_report("default-calendar")
  })
}

test "the calendar has its days in order, and counts part of a matinee's day" with scenarios {
  with_tool(() => {
    write_file(
      "show",
      """
        show: Matinee
        starts: 2027-01-31
        opens: 2027-02-06 14:30
        days: sat, WED, Tue, fri
        hours: 10:00-18:00
        closed: 2027-02-02
        Fit up | 2d 4h 30m | 2d 4h 30m | 2d 4h 30m
        """,
    )
    result = run_command("show -n 100")
    expect result.exit_code == 0 and result.stderr == ""
    expect result.stdout.contains("""
      CALENDAR
        Work begins: Wed 3 Feb 2027
        Working week: Tue Wed Fri Sat, 10:00-18:00
        Closed: Tue 2 Feb 2027
        Working time before opening: 2d 4h 30m
      """)
    expect result.stdout == saved_report("matinee")
  })
}

test "the calendar has each closed date that matters once, in order" with scenarios {
  with_tool(() => {
    write_file(
      "show",
      """
        starts: 2027-02-01
        opens: 2027-02-05 19:30
        closed: 2027-12-24 2027-02-09 2027-02-06 2027-02-05 2026-02-02 2027-02-01 2027-02-05
        Build | 2d | 3d | 6d
        """,
    )
    result = run_command("show -n 100")
    expect result.exit_code == 0
    expect result.stderr
      == "odds: show: warning: line 3: check these closed dates, which "
        + "change nothing: 2027-12-24, 2027-02-06, 2026-02-02, 2027-02-05\n"
    expect result.stdout.contains("""
        Closed: Mon 1 Feb 2027, Fri 5 Feb 2027, Tue 9 Feb 2027
        Working time before opening: 3d
      """)
    expect result.stdout == saved_report("closed-dates")
  })
}

test "the calendar may end its days at 24:00, and be closed on opening day" with scenarios {
  with_tool(() => {
    write_file(
      "show",
      """
        starts: 2027-02-01
        opens: 2027-02-07 19:30
        days: Sun Mon Tue Wed Thu Fri Sat
        hours: 18:00-24:00
        closed: 2027-02-08 2027-02-07
        Focus | 1d | 1d | 1d
        """,
    )
    result = run_command("show -n 100")
    expect result.exit_code == 0
    expect result.stderr
      == "odds: show: warning: line 5: check these closed dates, which "
        + "change nothing: 2027-02-08\n"
    expect result.stdout.contains("""
        Working week: Mon Tue Wed Thu Fri Sat Sun, 18:00-24:00
        Closed: Sun 7 Feb 2027
        Working time before opening: 6d
      """)
    expect result.stdout == saved_report("closed-on-opening-day")
  })
}

test "a chart of four months has a row for every fourth working day" with scenarios {
  with_tool(() => {
    write_file(
      "show.txt",
      """
        show: The Ring
        starts: 2027-11-01
        opens: 2028-02-29 19:30
        closed: 2027-12-24 2027-12-31
        Design | 10d | 20d | 45d
        Build the dragon | 20d | 40d | 90d | Design
        Cast the giants | 30d | 50d | 80d
        Tech | 3d | 5d | 9d | Build the dragon, Cast the giants
        """,
    )
    result = run_command("show.txt -n 3000 --seed 11 --check")
    expect result.exit_code == 0
      and result.stderr == "odds: every trial agrees with the plain version\n"
    expect result.stdout.contains("""
        Mon 28 Feb 2028      59.1%  57.3-60.9%        ###########################
        Fri 3 Mar 2028       66.9%  65.1-68.6%  late  #######################
      """)
    expect result.stdout == saved_report("four-months")
  })
}
