// These tests run the real main on a simulated machine.
import random
import time { Date }
import server/scenarios { CommandResult, run_command, write_file }

const one_act: [u8] = embed "../samples/one-act.txt"
const heading = "starts: 2027-02-01\nopens: 2027-02-02 12:00\n"

fn with_tool(scene: fn()) {
  scenarios.run(main, autostart: false, () => {
    write_file("one-act", one_act)
    scene()
  })
}

test "a show is ready if its work ends as the curtain rises, and not a minute later"
    with scenarios {
  with_tool(() => {
    write_file("just", heading + "Build | 1d | 1d | 1d\nPaint | 3h | 3h | 3h | Build")
    write_file("over", heading + "Build | 1d | 1d | 1d\nPaint | 181m | 181m | 181m | Build")
    expect run_command("just -n 40").stdout.starts_with("""
      The show opens on Tue 2 Feb 2027 at 12:00.
      2 jobs, 40 trials, seed 1

      ODDS OF BEING READY: 100% (range 91.2-100.0%)
      40 trials on time, 0 late
      """)
    expect run_command("over -n 40").stdout.contains("READY: 0% (range 0.0-8.8%)")
  })
}

test "a seed reproduces its report, and another seed has other odds" with scenarios {
  with_tool(() => {
    first = run_command("one-act -n 1000 --seed 7")
    expect first.exit_code == 0
    expect run_command("one-act -n 1000 --seed 7") == first
    expect run_command("one-act -n 1000 --seed 8").stdout.lines()[3] != first.stdout.lines()[3]
  })
}

test "a circle is named, and gets no report" with scenarios {
  with_tool(() => {
    write_file("circle", heading + "Hang | 1h | 2h | 3h | Focus\nFocus | 1h | 2h | 3h | Hang")
    problem = `jobs wait on each other in a circle: "Hang" (line 3) waits for "Focus" (line 4), which waits for "Hang"`
    expect run_command("circle")
      == CommandResult { exit_code: 1, stderr: "odds: circle: {problem}\n" }
  })
}

test "a file can't send control codes to the terminal" with scenarios {
  with_tool(() => {
    write_file("good", heading + "show: \u{1b}[31mRed\nA\u{1b}[2J | 1h | 2h | 3d")
    write_file("bad", heading + "A | 1h | 2h | 3h | \u{1b}[31mB")
    expect run_command("good -n 40").stdout.starts_with("\u{fffd}[31mRed opens")
    expect not run_command("good -n 40").stdout.contains("\u{1b}")
    expect run_command("bad").stderr.contains("named \"\u{fffd}[31mB\"")
  })
}

test "a missing file or a wrong option exits with 2" with scenarios {
  with_tool(() => {
    expect run_command("x")
      == CommandResult { exit_code: 2, stderr: "odds: \"x\": no such file or folder\n" }
    for arguments in ["", "one-act -n 0", "one-act --seed -1"] {
      expect run_command(arguments).exit_code == 2
    }
  })
}

test "a closed date in the wrong year, or a job waited for twice, gets a warning" with scenarios {
  with_tool(() => {
    jobs = "Sew 1 | 1h | 1h | 1h\nSew 2 | 2d | 2d | 2d\nFit | 1h | 1h | 1h | Sew 1, sew 1"
    write_file("typos", heading + "closed: 2026-02-01\n{jobs}")
    result = run_command("typos -n 40")
    expect result.stderr == """
      odds: typos: warning: line 3: check these closed dates, which change nothing: 2026-02-01
      odds: typos: warning: line 6: check this job's waits, which name "sew 1" again

      """
    expect result.exit_code == 0 and result.stdout.contains("0 trials on time, 40 late")
    expect run_command("one-act -n 40").stderr == ""
  })
}

// The calendar and the last job's waits, as the simulation gets them.
fn meaning(text: Str) -> (Size, List<Date>, Set<u32>) {
  show = Production.parse(text)
  (show.model.deadline, show.dates, Set.of(show.model.plan.waits_for(3)))
}

fn file_with(opens: Int, closed: [Text], waits: [Text]) -> Text {
  """
    starts: 2027-02-01
    opens: 2027-02-{opens} 19:30
    closed: {closed.join(" ")}
    A | 1d | 2d | 3d
    B | 1d | 2d | 6d
    C | 1d | 2d | 9d
    D | 1d | 1d | 2d | {waits.join(", ")}
    """
}

fn without(items: [Text], at: Int) -> List<Text> { items[..at] + items[at + 1..] }

test "a closed date or a wait gets a warning just if it could be left out" (seed: u32)
    with scenarios {
  var rng = random.new(seed)
  (opens, first) = (10 + rng.below(15), Date { year: 2027, month: 1, day: 28 }.day_number())
  closed = List.filled_by(rng.below(6), _ => "{Date.from_day_number(first + rng.below(32))}")
  waits: List<Text> = List.filled_by(rng.below(4), _ => ["A", "a", "B", "C"][rng.below(4)])
  text = file_with(opens, closed, waits)
  with_tool(() => {
    write_file("show", text)
    warnings = run_command("show -n 1").stderr
    for at, date in closed {
      is_needless = meaning(file_with(opens, without(closed, at), waits)) == meaning(text)
      expect warnings.contains(date) == is_needless
    }

    expect warnings.contains("line 7") == List
      .filled_by(waits.size, at => at)
      .any(at => meaning(file_with(opens, closed, without(waits, at))) == meaning(text))
  })
}

fn one_act_text() -> Text { one_act.utf8() else panic("the sample is text") }

test "a line that's commented out with # is refused, and gets no report" with scenarios {
  week = "starts: 2027-02-01\nopens: 2027-02-05 19:30\n"
  (text, line) = each(
    (one_act_text().replace("Dress rehearsal", "# Dress rehearsal"), 17),
    (one_act_text() + "# Build the set | 6d | 9d | 16d | Design\n", 18),
    (week + "Build | 1d | 2d | 3d\n \u{a0}#Build | 6d | 9d | 16d\n", 4),
    (week + "# closed: 2027-02-03\nBuild | 1d | 2d | 3d\n", 3),
  )

  with_tool(() => {
    write_file("show.txt", text)
    expect run_command("show.txt -n 100") == CommandResult {
      exit_code: 1,
      stderr: "odds: show.txt: line {line}: comments begin with //, not #\n",
    }
  })
}
