// These tests run the real main on a simulated machine.
import random
import time { Date }
import server/scenarios { CommandResult, run_command, write_file }

const one_act: [u8] = embed "../samples/one-act.txt"
const midway: [u8] = embed "../samples/one-act-midway.txt"
const heading = "starts: 2027-02-01\nopens: 2027-02-02 12:00\n"

fn with_tool(scene: fn()) {
  scenarios.run(main, autostart: false, () => {
    write_file("one-act", one_act)
    scene()
  })
}

const saved_reports = embed "../test/reports/"

const footnote: Text = """
  Each range is a 95% confidence interval. It covers only the luck of the draw, which more
  trials reduce, and not any error in the estimates.

  """

// A whole report. Its file in test/reports/ has all but the footnote.
fn saved_report(name: Str) -> Text {
  (_, bytes) = saved_reports.first_where(file => file.0 == "{name}.txt")
    else panic("no report is saved as {name}")
  "{bytes.utf8_lossy()}\n{footnote}"
}

test "a show is ready if its work ends as the curtain rises, and not a minute later"
    with scenarios {
  with_tool(() => {
    write_file("just", heading + "Build | 1d | 1d | 1d\nPaint | 3h | 3h | 3h | Build")
    write_file("over", heading + "Build | 1d | 1d | 1d\nPaint | 181m | 181m | 181m | Build")
    expect run_command("just -n 40").stdout.starts_with("""
      The show opens on Tue 2 Feb 2027 at 12:00.
      2 jobs, 40 trials, seed 1

      CALENDAR
        Work begins: Mon 1 Feb 2027
        Working week: Mon Tue Wed Thu Fri, 09:00-17:00
        Closed: none
        Working time before opening: 1d 3h

      ODDS OF BEING READY: 100% (range 91.2-100.0%)
      40 trials on time, 0 late
      """)
    expect run_command("over -n 40").stdout.contains("READY: 0% (range 0.0-8.8%)")
  })
}

test "a seed reproduces its report, and another seed has other odds" with scenarios {
  with_tool(() => {
    first = run_command("one-act -n 1000 --seed 7")
    expect first.exit_code == 0
    expect run_command("one-act -n 1000 --seed 7") == first
    expect first.stdout.lines()[9].starts_with("ODDS OF BEING READY")
    expect run_command("one-act -n 1000 --seed 8").stdout.lines()[9] != first.stdout.lines()[9]
  })
}

test "a circle is named, and gets no report" with scenarios {
  with_tool(() => {
    write_file("circle", heading + "Hang | 1h | 2h | 3h | Focus\nFocus | 1h | 2h | 3h | Hang")
    problem = `jobs wait on each other in a circle: "Hang" (line 3) waits for "Focus" (line 4), which waits for "Hang"`
    expect run_command("circle")
      == CommandResult { exit_code: 1, stderr: "odds: circle: {problem}\n" }
  })
}

test "a file can't send control codes to the terminal" with scenarios {
  with_tool(() => {
    write_file("good", heading + "show: \u{1b}[31mRed\nA\u{1b}[2J | 1h | 2h | 3d")
    write_file("bad", heading + "A | 1h | 2h | 3h | \u{1b}[31mB")
    expect run_command("good -n 40").stdout.starts_with("\u{fffd}[31mRed opens")
    expect not run_command("good -n 40").stdout.contains("\u{1b}")
    expect run_command("bad").stderr.contains("named \"\u{fffd}[31mB\"")
  })
}

test "a missing file or a wrong option exits with 2" with scenarios {
  with_tool(() => {
    expect run_command("x")
      == CommandResult { exit_code: 2, stderr: "odds: \"x\": no such file or folder\n" }
    for arguments in ["", "one-act -n 0", "one-act --seed -1"] {
      expect run_command(arguments).exit_code == 2
    }
  })
}

test "a closed date in the wrong year, or a job waited for twice, gets a warning" with scenarios {
  with_tool(() => {
    jobs = "Sew 1 | 1h | 1h | 1h\nSew 2 | 2d | 2d | 2d\nFit | 1h | 1h | 1h | Sew 1, sew 1"
    write_file("typos", heading + "closed: 2026-02-01\n{jobs}")
    result = run_command("typos -n 40")
    expect result.stderr == """
      odds: typos: warning: line 3: check these closed dates, which change nothing: 2026-02-01
      odds: typos: warning: line 6: check this job's waits, which name "sew 1" again

      """
    expect result.exit_code == 0 and result.stdout.contains("0 trials on time, 40 late")
    expect run_command("one-act -n 40").stderr == ""
  })
}

// The calendar and the last job's waits, as the simulation gets them.
fn meaning(text: Str) -> (Size, List<Date>, Set<u32>) {
  show = Production.parse(text)
  (show.model.deadline, show.dates, Set.of(show.model.plan.waits_for(3)))
}

fn file_with(opens: Int, closed: [Text], waits: [Text]) -> Text {
  """
    starts: 2027-02-01
    opens: 2027-02-{opens} 19:30
    closed: {closed.join(" ")}
    A | 1d | 2d | 3d
    B | 1d | 2d | 6d
    C | 1d | 2d | 9d
    D | 1d | 1d | 2d | {waits.join(", ")}
    """
}

fn without(items: [Text], at: Int) -> List<Text> { items[..at] + items[at + 1..] }

test "a closed date or a wait gets a warning just if it could be left out" (seed: u32)
    with scenarios {
  var rng = random.new(seed)
  (opens, first) = (10 + rng.below(15), Date { year: 2027, month: 1, day: 28 }.day_number())
  closed = List.filled_by(rng.below(6), _ => "{Date.from_day_number(first + rng.below(32))}")
  waits: List<Text> = List.filled_by(rng.below(4), _ => ["A", "a", "B", "C"][rng.below(4)])
  text = file_with(opens, closed, waits)
  with_tool(() => {
    write_file("show", text)
    warnings = run_command("show -n 1").stderr
    for at, date in closed {
      is_needless = meaning(file_with(opens, without(closed, at), waits)) == meaning(text)
      expect warnings.contains(date) == is_needless
    }

    expect warnings.contains("line 7") == List
      .filled_by(waits.size, at => at)
      .any(at => meaning(file_with(opens, closed, without(waits, at))) == meaning(text))
  })
}

fn one_act_text() -> Text { one_act.utf8() else panic("the sample is text") }

test "a line that's commented out with # is refused, and gets no report" with scenarios {
  week = "starts: 2027-02-01\nopens: 2027-02-05 19:30\n"
  (text, line) = each(
    (one_act_text().replace("Dress rehearsal", "# Dress rehearsal"), 17),
    (one_act_text() + "# Build the set | 6d | 9d | 16d | Design\n", 18),
    (week + "Build | 1d | 2d | 3d\n \u{a0}#Build | 6d | 9d | 16d\n", 4),
    (week + "# closed: 2027-02-03\nBuild | 1d | 2d | 3d\n", 3),
  )

  with_tool(() => {
    write_file("show.txt", text)
    expect run_command("show.txt -n 100") == CommandResult {
      exit_code: 1,
      stderr: "odds: show.txt: line {line}: comments begin with //, not #\n",
    }
  })
}

test "the small sample's report has its calendar before the odds" with scenarios {
  with_tool(() => {
    result = run_command("one-act -n 1000")
    expect result.exit_code == 0 and result.stderr == ""
    expect result.stdout.contains("""
      CALENDAR
        Work begins: Mon 1 Feb 2027
        Working week: Mon Tue Wed Thu Fri, 09:00-17:00
        Closed: Mon 15 Feb 2027
        Working time before opening: 13d

      ODDS OF BEING READY: 81.3% (range 78.7-83.6%)
      """)
    expect result.stdout == saved_report("one-act")
  })
}

test "the report shows a default calendar, and jobs with # in their names" with scenarios {
  with_tool(() => {
    write_file(
      "show",
      """
        starts: 2027-02-01
        opens: 2027-02-05 19:30
        // # Lighting closed: 2027-02-03
        #2 electric | 2d | 2d | 2d
        Hang the # 1 boom | 3d | 3d | 3d | #2 electric
        """,
    )
    result = run_command("show -n 100")
    expect result.exit_code == 0 and result.stderr == ""
    expect result.stdout.contains("""
      CALENDAR
        Work begins: Mon 1 Feb 2027
        Working week: Mon Tue Wed Thu Fri, 09:00-17:00
        Closed: none
        Working time before opening: 5d
      """)
    expect result.stdout.contains("""
        #2 electric                -      -          100%  96.3-100.0%            0
        Hang the # 1 boom          -      -          100%  96.3-100.0%            0
      """)
    expect result.stdout == saved_report("default-calendar")
  })
}

test "the calendar has its days in order, and counts part of a matinee's day" with scenarios {
  with_tool(() => {
    write_file(
      "show",
      """
        show: Matinee
        starts: 2027-01-31
        opens: 2027-02-06 14:30
        days: sat, WED, Tue, fri
        hours: 10:00-18:00
        closed: 2027-02-02
        Fit up | 2d 4h 30m | 2d 4h 30m | 2d 4h 30m
        """,
    )
    result = run_command("show -n 100")
    expect result.exit_code == 0 and result.stderr == ""
    expect result.stdout.contains("""
      CALENDAR
        Work begins: Wed 3 Feb 2027
        Working week: Tue Wed Fri Sat, 10:00-18:00
        Closed: Tue 2 Feb 2027
        Working time before opening: 2d 4h 30m
      """)
    expect result.stdout == saved_report("matinee")
  })
}

test "the calendar has each closed date that matters once, in order" with scenarios {
  with_tool(() => {
    write_file(
      "show",
      """
        starts: 2027-02-01
        opens: 2027-02-05 19:30
        closed: 2027-12-24 2027-02-09 2027-02-06 2027-02-05 2026-02-02 2027-02-01 2027-02-05
        Build | 2d | 3d | 6d
        """,
    )
    result = run_command("show -n 100")
    expect result.exit_code == 0
    expect result.stderr
      == "odds: show: warning: line 3: check these closed dates, which "
        + "change nothing: 2027-12-24, 2027-02-06, 2026-02-02, 2027-02-05\n"
    expect result.stdout.contains("""
        Closed: Mon 1 Feb 2027, Fri 5 Feb 2027, Tue 9 Feb 2027
        Working time before opening: 3d
      """)
    expect result.stdout == saved_report("closed-dates")
  })
}

test "the calendar may end its days at 24:00, and be closed on opening day" with scenarios {
  with_tool(() => {
    write_file(
      "show",
      """
        starts: 2027-02-01
        opens: 2027-02-07 19:30
        days: Sun Mon Tue Wed Thu Fri Sat
        hours: 18:00-24:00
        closed: 2027-02-08 2027-02-07
        Focus | 1d | 1d | 1d
        """,
    )
    result = run_command("show -n 100")
    expect result.exit_code == 0
    expect result.stderr
      == "odds: show: warning: line 5: check these closed dates, which "
        + "change nothing: 2027-02-08\n"
    expect result.stdout.contains("""
        Working week: Mon Tue Wed Thu Fri Sat Sun, 18:00-24:00
        Closed: Sun 7 Feb 2027
        Working time before opening: 6d
      """)
    expect result.stdout == saved_report("closed-on-opening-day")
  })
}

const early_today = `check "today", which is earlier than "starts" though work has begun`

test "a today in the wrong year gets a warning, and the report is still written" with scenarios {
  with_tool(() => {
    write_file("show.txt", midway.replace("today:  2027", "today:  2026"))
    result = run_command("show.txt -n 2000")
    expect result.exit_code == 0
    expect result.stderr == "odds: show.txt: warning: line 4: {early_today}: 2026-02-09\n"
    expect result.stdout.contains("""
        Today: Mon 9 Feb 2026
        Work begins: Mon 1 Feb 2027
      """)
    expect result.stdout == saved_report("today-in-the-wrong-year")
  })
}

test "work may be done or under way before the start, with a warning" with scenarios {
  with_tool(() => {
    write_file(
      "show.txt",
      """
        starts: 2027-02-01
        today: 2027-01-25
        opens: 2027-02-03 19:30
        Design | 5d | 6d | 9d | | done
        Build  | 1d | 1d | 2d | Design | left 1d, 3d, 4d
        Props  | 1h | 2h | 3h | Design | left 0, 0, 0
        """,
    )
    result = run_command("show.txt -n 100")
    expect result.exit_code == 0
    expect result.stderr == "odds: show.txt: warning: line 2: {early_today}: 2027-01-25\n"
    expect result.stdout.contains("""
      3 jobs (1 done, 2 under way), 100 trials, seed 1

      CALENDAR
        Today: Mon 25 Jan 2027
        Work begins: Mon 1 Feb 2027
      """)
    expect result.stdout == saved_report("begun-before-the-start")
  })
}

test "a status that can't be right is refused, and gets no report" with scenarios {
  today = "starts: 2027-02-01\ntoday: 2027-02-03\nopens: 2027-02-12 19:30\n"
  (text, problem) = each(
    (
      today + "Design | 1d | 2d | 3d | | left 1h, 2h, 4h\nBuild | 1d | 2d | 3d | Design | done\n",
      `line 5: "Build" is done, but waits for "Design" (line 4), which isn't done`,
    ),
    (
      "starts: 2027-02-01\nopens: 2027-02-12 19:30\n"
        + "Design | 1d | 2d | 3d | | done\nBuild | 1d | 2d | 3d | Design\n",
      `line 3: "Design" is done, so "today" is needed, as in "today: 2027-02-09"`,
    ),
    (
      today
        + "Design | 1d | 2d | 3d | Budget | done\nBudget | 1d | 2d | 3d | Design | done\n"
        + "Build | 1d | 2d | 3d | Design\n",
      `jobs wait on each other in a circle: "Design" (line 4) waits for "Budget" (line 5), which waits for "Design"`,
    ),
    (
      today + "Build | 1d | 2d | 3d\nSteel arrives | 0 | 0 | 1h | | not before 2027-02-15\n",
      `line 5: a job with "not before" needs a shortest duration above 0`,
    ),
  )

  with_tool(() => {
    write_file("show.txt", text)
    expect run_command("show.txt -n 100")
      == CommandResult { exit_code: 1, stderr: "odds: show.txt: {problem}\n" }
  })
}

test "a show in mid-production has its odds from today, and they pass the check" with scenarios {
  with_tool(() => {
    write_file(
      "show.txt",
      """
        show:   The Bear
        starts: 2027-02-01
        today:  2027-02-09
        opens:  2027-02-18 19:30
        closed: 2027-02-03 2027-02-15

        Design          | 1d | 2d   | 3d    |                            | done
        Build the set   | 3d | 4d   | 8d    | Design                     | Done
        Paint the set   | 1d | 1.5d | 3d    | Build the set              | left 2h, 4h, 1d 4h
        Hang lights     | 6h | 1d   | 2d    | Design                     | not before 2027-02-11 13:00
        Focus lights    | 3h | 4h   | 1d    | Hang lights, Paint the set |
        Sew costumes    | 4d | 6d   | 10d   | Design                     | left 1d, 2d 4h, 5d
        Fit costumes    | 4h | 1d   | 2d    | Sew costumes
        Dress rehearsal | 1d | 1d   | 2d 4h | Focus lights, Fit costumes
        """,
    )
    result = run_command("show.txt -n 5000 --check")
    expect result.exit_code == 0
      and result.stderr == "odds: every trial agrees with the plain version\n"
    expect result.stdout.contains("""
      8 jobs (2 done, 2 under way), 5,000 trials, seed 1

      CALENDAR
        Today: Tue 9 Feb 2027
        Work resumes: Tue 9 Feb 2027
        Working week: Mon Tue Wed Thu Fri, 09:00-17:00
        Closed: Mon 15 Feb 2027
        Working time before opening: 7d

      ODDS OF BEING READY: 92.6% (range 91.8-93.4%)
      """)
    expect result.stdout == saved_report("mid-production")
  })
}

test "a date that ties with its job's waits is critical, and so are they" with scenarios {
  with_tool(() => {
    write_file(
      "show.txt",
      """
        starts: 2027-02-01
        opens: 2027-02-05 13:00
        Build   | 2d | 2d | 2d
        Plot    | 1d | 1d | 1d
        Fit up  | 2d | 2d | 2d | Build, Plot | not before 2027-02-03
        Tech    | 4h | 4h | 4h | Fit up      | NOT BEFORE 2027-02-04 19:00
        Posters | 1d | 1d | 1d |             | not before 2027-02-02 10:30
        """,
    )
    result = run_command("show.txt -n 100 --all")
    expect result.exit_code == 0 and result.stderr == ""
    expect result.stdout.contains("""
      HOW OFTEN EACH JOB IS ON THE CRITICAL PATH
        Job      When late  Range  When on time        Range  May overrun
        Build            -      -          100%  96.3-100.0%            0
        Fit up           -      -          100%  96.3-100.0%            0
        Tech             -      -          100%  96.3-100.0%            0
        Plot             -      -            0%     0.0-3.7%            0
        Posters          -      -            0%     0.0-3.7%            0

      HOW OFTEN EACH DATE IS ON THE CRITICAL PATH
        Job      Not before            When late  Range  When on time        Range
        Fit up   Wed 3 Feb 2027                -      -          100%  96.3-100.0%
        Tech     Thu 4 Feb 2027 19:00          -      -          100%  96.3-100.0%
        Posters  Tue 2 Feb 2027 10:30          -      -            0%     0.0-3.7%
      """)
    expect result.stdout == saved_report("tied-date")
  })
}

test "a date may be after opening, and one with no working time before it has no row"
    with scenarios {
  with_tool(() => {
    write_file(
      "show.txt",
      """
        starts: 2027-02-01
        today: 2027-02-06
        opens: 2027-02-12 19:30
        closed: 2027-02-15 2027-02-17
        Design | 1d | 2d | 3d | | done
        Build  | 1d | 2d | 3d | Design | not before 2027-02-02
        Sew    | 1d | 2d | 3d | Design | not before 2027-02-08 09:00
        Get in | 4h | 1d | 2d | Build, Sew | not before 2027-02-13
        """,
    )
    result = run_command("show.txt -n 100 --seed 7 --all")
    expect result.exit_code == 0 and result.stderr == ""
    expect result.stdout.contains("""
      HOW OFTEN EACH DATE IS ON THE CRITICAL PATH
        Job     Not before       When late        Range  When on time  Range
        Get in  Sat 13 Feb 2027       100%  96.3-100.0%             -      -
      """)
    expect result.stdout == saved_report("date-after-opening")
  })
}

test "a what-if fixes a job's time, is shown in the heading, and passes the check" with scenarios {
  with_tool(() => {
    result = run_command(`one-act -n 5000 --check --what-if "Sew costumes=6d"`)
    expect result.exit_code == 0
      and result.stderr == "odds: every trial agrees with the plain version\n"
    expect result.stdout.contains("""
      8 jobs, 5,000 trials, seed 1
      What if: Sew costumes takes 6d
      """)
    expect result.stdout.contains("ODDS OF BEING READY: 93.3% (range 92.5-94.0%)")
    expect result.stdout == saved_report("one-what-if")
  })
}

test "what-ifs are shown in the order given, and spelled as the report would" with scenarios {
  with_tool(() => {
    result = run_command(
      `one-act -n 2000 --seed 7 --all --what-if " SEW COSTUMES = 5.5d " `
        + `--what-if "build the set=30h"`
    )
    expect result.exit_code == 0 and result.stderr == ""
    expect result.stdout.contains("""
      What if: Sew costumes takes 5d 4h
      What if: Build the set takes 3d 6h
      """)
    expect result.stdout == saved_report("two-what-ifs")
  })
}

test "a what-if is the time left for a job under way, and a job still keeps to its date"
    with scenarios {
  with_tool(() => {
    write_file("midway", midway)
    result = run_command(
      `midway -n 5000 --all --check --what-if "Sew costumes=3d" --what-if "Hang lights=1d 4h"`
    )
    expect result.exit_code == 0
      and result.stderr == "odds: every trial agrees with the plain version\n"
    expect result.stdout.contains("""
      What if: Sew costumes takes 3d
      What if: Hang lights takes 1d 4h
      """)
    expect result.stdout.contains("""
      HOW OFTEN EACH DATE IS ON THE CRITICAL PATH
        Job          Not before             When late       Range  When on time       Range
        Hang lights  Thu 11 Feb 2027 13:00      80.2%  71.3-86.8%         88.9%  88.0-89.8%
      """)
    expect result.stdout == saved_report("what-ifs-midway")
  })
}

test "every job may have a what-if, even one with = in its name" with scenarios {
  with_tool(() => {
    write_file(
      "show",
      """
        show:   Relativity
        starts: 2027-03-01
        opens:  2027-03-04 19:30
        hours:  10:00-16:00

        Build the wall    | 1d | 2d | 3d
        Paint the E=mc2   | 1d | 1d | 2d | Build the wall
        Hang the #1 boom  | 2d | 3d | 5d
        Notes             | 0  | 2h | 1d | Paint the E=mc2, Hang the #1 boom
        """,
    )
    result = run_command(
      `show -n 100 --what-if "Paint the E=mc2=9h" --what-if Notes=0 `
        + `--what-if "Build the wall=2d" --what-if "Hang the #1 boom=3.5d"`
    )
    expect result.exit_code == 0 and result.stderr == ""
    expect result.stdout.contains("""
      What if: Paint the E=mc2 takes 1d 3h
      What if: Notes takes 0
      What if: Build the wall takes 2d
      What if: Hang the #1 boom takes 3d 3h
      """)
    expect result.stdout == saved_report("what-if-for-every-job")
  })
}

test "a what-if that can't be used is quoted, and gets no report" with scenarios {
  (earlier, given, reason) = each(
    ("", "Sew curtains=6d", `there's no job named "Sew curtains"`),
    (
      "",
      "Sew costumes=6 weeks",
      `can't use "6 weeks" as a duration. Write one such as 45m, 1.5d or 2h 30m`,
    ),
    ("", "Sew costumes", `it has no "=". Write it as in "Build the revolve=7d 4h"`),
    (
      `--what-if "Sew costumes=6d" --what-if Design=2d`,
      "sew costumes=5d",
      `"Sew costumes" already has a what-if`,
    ),
    ("", "Sew costumes=3d", `it's outside the estimates for "Sew costumes", which are 4d to 10d`),
  )

  with_tool(() => {
    expect run_command("one-act -n 100 {earlier} --what-if '{given}'")
      == CommandResult { exit_code: 2, stderr: "odds: --what-if \"{given}\": {reason}\n" }
  })
}

test "a file that's refused is still refused, whatever its what-if" with scenarios {
  with_tool(() => {
    write_file("show", heading + "A | {each("3h | 2h | 1h", "0 | 1h | 4294967295m")}")
    refusal = run_command("show")
    expect refusal.exit_code == 1
    expect run_command("show --what-if {each("A=1h", "B=1h", "A")}") == refusal
  })
}

test "a what-if that shortens the longest schedule leaves the calendar and the warnings alone"
    with scenarios {
  with_tool(() => {
    write_file("show", heading + "closed: 2027-02-04 2027-03-01\nBuild | 1d | 2d | 6d")
    (before, after) = (run_command("show -n 40"), run_command("show -n 40 --what-if Build=1d"))
    expect before.stdout.contains("Closed: Thu 4 Feb 2027\n")
    expect before.stderr.ends_with("change nothing: 2027-03-01\n")
    expect after.stdout.lines()[..2] == before.stdout.lines()[..2]
    expect after.stdout.lines()[3..10] == before.stdout.lines()[2..9]
    expect after.stderr == before.stderr
  })
}

test "a what-if may begin with a dash, and can't send control codes to the terminal"
    with scenarios {
  with_tool(() => {
    write_file("show", heading + "-A\u{1b}[2J | 1h | 2h | 3h")
    expect run_command("show -n 40 --what-if '-A\u{1b}[2J=1h'").stdout.lines()[2]
      == "What if: -A\u{fffd}[2J takes 1h"
    expect run_command("show --what-if 'B\u{1b}=1h'").stderr
      == "odds: --what-if \"B\u{fffd}=1h\": there's no job named \"B\u{fffd}\"\n"
  })
}

test "milestones are listed, but use up none of the 20 places" with scenarios {
  with_tool(() => {
    milestones = List.filled_by(18, at => "Sign-off {at + 1} | 0 | 0 | 0 | Dress rehearsal\n")
    write_file("show", one_act_text() + milestones.join(""))
    result = run_command("show -n 2000 --check")
    expect result.exit_code == 0 and result.stdout.contains("1,626 trials on time, 374 late")
    expect result.stdout.contains("""
      HOW OFTEN EACH JOB IS ON THE CRITICAL PATH
        Job              When late        Range  When on time        Range  May overrun
        Dress rehearsal       100%  98.9-100.0%          100%  99.7-100.0%        1d 4h
        Design                100%  98.9-100.0%          100%  99.7-100.0%           1d
        Sign-off 1            100%  98.9-100.0%          100%  99.7-100.0%            0
        Sign-off 2            100%  98.9-100.0%          100%  99.7-100.0%            0
        Sign-off 3            100%  98.9-100.0%          100%  99.7-100.0%            0
        Sign-off 4            100%  98.9-100.0%          100%  99.7-100.0%            0
        Sign-off 5            100%  98.9-100.0%          100%  99.7-100.0%            0
        Sign-off 6            100%  98.9-100.0%          100%  99.7-100.0%            0
        Sign-off 7            100%  98.9-100.0%          100%  99.7-100.0%            0
        Sign-off 8            100%  98.9-100.0%          100%  99.7-100.0%            0
        Sign-off 9            100%  98.9-100.0%          100%  99.7-100.0%            0
        Sign-off 10           100%  98.9-100.0%          100%  99.7-100.0%            0
        Sign-off 11           100%  98.9-100.0%          100%  99.7-100.0%            0
        Sign-off 12           100%  98.9-100.0%          100%  99.7-100.0%            0
        Sign-off 13           100%  98.9-100.0%          100%  99.7-100.0%            0
        Sign-off 14           100%  98.9-100.0%          100%  99.7-100.0%            0
        Sign-off 15           100%  98.9-100.0%          100%  99.7-100.0%            0
        Sign-off 16           100%  98.9-100.0%          100%  99.7-100.0%            0
        Sign-off 17           100%  98.9-100.0%          100%  99.7-100.0%            0
        Sign-off 18           100%  98.9-100.0%          100%  99.7-100.0%            0
        Sew costumes         66.8%   61.9-71.5%         54.4%   51.9-56.9%           4d
        Fit costumes         66.8%   61.9-71.5%         54.4%   51.9-56.9%           1d
        Build the set        33.2%   28.5-38.1%         45.6%   43.1-48.1%           4d
        Paint the set        33.2%   28.5-38.1%         45.6%   43.1-48.1%        1d 4h
        Focus lights         33.2%   28.5-38.1%         45.6%   43.1-48.1%           4h
        Add --all to see the other 1 job.

      """)
  })
}

test "nor does a job with a what-if, or one whose likeliest is its longest" with scenarios {
  with_tool(() => {
    scenes = List.filled_by(21, at => "Scene {at + 2} | 1h | 2h | 4h | Scene {at + 1}")
    write_file(
      "show",
      """
        starts: 2027-02-01
        opens: 2027-02-10 19:30
        Sew costumes | 4d | 6d | 9d
        Scene 1 | 1h | 2h | 4h
        {scenes.join("\n")}
        Dress rehearsal | 3h | 4h | 1d | Scene 22, Sew costumes
        Preview | 2h | 3h | 3h | Dress rehearsal
        """,
    )
    result = run_command(`show -n 2000 --what-if "Dress rehearsal=4h"`)
    expect result.exit_code == 0 and result.stdout.contains("1,515 trials on time, 485 late")
    expect result.stdout.contains("""
      HOW OFTEN EACH JOB IS ON THE CRITICAL PATH
        Job              When late        Range  When on time        Range  May overrun
        Dress rehearsal       100%  99.2-100.0%          100%  99.7-100.0%            0
        Preview               100%  99.2-100.0%          100%  99.7-100.0%            0
        Sew costumes         92.6%   89.8-94.6%         30.3%   28.0-32.7%           3d
        Scene 1               7.6%    5.5-10.4%         69.8%   67.4-72.1%           2h
        Scene 2               7.6%    5.5-10.4%         69.8%   67.4-72.1%           2h
        Scene 3               7.6%    5.5-10.4%         69.8%   67.4-72.1%           2h
        Scene 4               7.6%    5.5-10.4%         69.8%   67.4-72.1%           2h
        Scene 5               7.6%    5.5-10.4%         69.8%   67.4-72.1%           2h
        Scene 6               7.6%    5.5-10.4%         69.8%   67.4-72.1%           2h
        Scene 7               7.6%    5.5-10.4%         69.8%   67.4-72.1%           2h
        Scene 8               7.6%    5.5-10.4%         69.8%   67.4-72.1%           2h
        Scene 9               7.6%    5.5-10.4%         69.8%   67.4-72.1%           2h
        Scene 10              7.6%    5.5-10.4%         69.8%   67.4-72.1%           2h
        Scene 11              7.6%    5.5-10.4%         69.8%   67.4-72.1%           2h
        Scene 12              7.6%    5.5-10.4%         69.8%   67.4-72.1%           2h
        Scene 13              7.6%    5.5-10.4%         69.8%   67.4-72.1%           2h
        Scene 14              7.6%    5.5-10.4%         69.8%   67.4-72.1%           2h
        Scene 15              7.6%    5.5-10.4%         69.8%   67.4-72.1%           2h
        Scene 16              7.6%    5.5-10.4%         69.8%   67.4-72.1%           2h
        Scene 17              7.6%    5.5-10.4%         69.8%   67.4-72.1%           2h
        Scene 18              7.6%    5.5-10.4%         69.8%   67.4-72.1%           2h
        Scene 19              7.6%    5.5-10.4%         69.8%   67.4-72.1%           2h
        Add --all to see the other 3 jobs.

      """)
  })
}

test "a point in place of a space is refused in an estimate, after left, and in a what-if"
    with scenarios {
  problem = `can't use "2d.4h" as a duration. Write one such as 45m, 1.5d or 2h 30m`
  with_tool(() => {
    write_file("estimate", one_act.replace("2d 4h", "2d.4h"))
    write_file("left", midway.replace("left 1d, 2d 4h", "left 1d, 2d.4h"))
    expect run_command("estimate -n 100")
      == CommandResult { exit_code: 1, stderr: "odds: estimate: line 17: {problem}\n" }
    expect run_command("left -n 100")
      == CommandResult { exit_code: 1, stderr: "odds: left: line 14: {problem}\n" }
    expect run_command(`one-act -n 100 --what-if "Dress rehearsal=2d.4h"`) == CommandResult {
      exit_code: 2,
      stderr: "odds: --what-if \"Dress rehearsal=2d.4h\": {problem}\n",
    }
  })
}

test "a closed line that runs into a job is refused, even with an unseen character" with scenarios {
  start = each("closed:", "\u{a0}closed:", "\u{feff}closed:", "closed\u{a0}:")
  line = "{start} 2027-02-15 Print posters | 1d | 1d | 2d"
  problem = `this has both the setting "closed" and a job. Give each its own line`
  with_tool(() => {
    write_file("show.txt", one_act.replace("closed: 2027-02-15", line))
    expect run_command("show.txt -n 100")
      == CommandResult { exit_code: 1, stderr: "odds: show.txt: line 7: {problem}\n" }
  })
}

test "a job whose name can't be seen has no name" with scenarios {
  name = each(" ", "\u{a0}", "\u{3000}", "\u{200b}")
  with_tool(() => {
    write_file("show.txt", one_act_text() + "{name}| 6d | 9d | 16d | Design\n")
    expect run_command("show.txt -n 100")
      == CommandResult { exit_code: 1, stderr: "odds: show.txt: line 18: the job has no name\n" }
  })
}
