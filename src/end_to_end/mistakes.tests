// What's printed for a file that's refused, or that gets a warning.
import random
import time { Date }
import server/scenarios { CommandResult, run_command, write_file }
import ../production { Production }
import ./tool { one_act, one_act_midway, one_act_text, opens_tuesday, saved_report, with_tool }

test "a circle is named, and gets no report" with scenarios {
  with_tool(() => {
    write_file("circle", opens_tuesday + "Hang | 1h | 2h | 3h | Focus\nFocus | 1h | 2h | 3h | Hang")
    problem = `jobs wait on each other in a circle: "Hang" (line 3) waits for "Focus" (line 4), which waits for "Hang"`
    expect run_command("circle")
      == CommandResult { exit_code: 1, stderr: "odds: circle: {problem}\n" }
  })
}

test "a line that's commented out with # is refused, and gets no report" with scenarios {
  week = "starts: 2027-02-01\nopens: 2027-02-05 19:30\n"
  (text, line) = each(
    (one_act_text().replace("Dress rehearsal", "# Dress rehearsal"), 17),
    (one_act_text() + "# Build the set | 6d | 9d | 16d | Design\n", 18),
    (week + "Build | 1d | 2d | 3d\n \u{a0}#Build | 6d | 9d | 16d\n", 4),
    (week + "# closed: 2027-02-03\nBuild | 1d | 2d | 3d\n", 3),
  )

  with_tool(() => {
    write_file("show.txt", text)
    expect run_command("show.txt -n 100") == CommandResult {
      exit_code: 1,
      stderr: "odds: show.txt: line {line}: comments begin with //, not #\n",
    }
  })
}

test "a point in place of a space is refused in an estimate, after left, and in a what-if"
    with scenarios {
  problem = `can't use "2d.4h" as a duration. Write one such as 45m, 1.5d or 2h 30m`
  with_tool(() => {
    write_file("estimate", one_act.replace("2d 4h", "2d.4h"))
    write_file("left", one_act_midway.replace("left 1d, 2d 4h", "left 1d, 2d.4h"))
    expect run_command("estimate -n 100")
      == CommandResult { exit_code: 1, stderr: "odds: estimate: line 17: {problem}\n" }
    expect run_command("left -n 100")
      == CommandResult { exit_code: 1, stderr: "odds: left: line 14: {problem}\n" }
    expect run_command(`one-act -n 100 --what-if "Dress rehearsal=2d.4h"`) == CommandResult {
      exit_code: 2,
      stderr: "odds: --what-if \"Dress rehearsal=2d.4h\": {problem}\n",
    }
  })
}

test "a closed date in the wrong year, or a job waited for twice, gets a warning" with scenarios {
  with_tool(() => {
    jobs = "Sew 1 | 1h | 1h | 1h\nSew 2 | 2d | 2d | 2d\nFit | 1h | 1h | 1h | Sew 1, sew 1"
    write_file("typos", opens_tuesday + "closed: 2026-02-01\n{jobs}")
    result = run_command("typos -n 40")
    expect result.stderr == """
      odds: typos: warning: line 3: check these closed dates, which change nothing: 2026-02-01
      odds: typos: warning: line 6: check this job's waits, which name "sew 1" again

      """
    expect result.exit_code == 0 and result.stdout.contains("0 trials on time, 40 late")
    expect run_command("one-act -n 40").stderr == ""
  })
}

// The calendar and the last job's waits, as the simulation gets them.
fn meaning(text: Str) -> (Size, List<Date>, Set<u32>) {
  show = Production.parse(text)
  (show.model.deadline, show.dates, Set.of(show.model.plan.waits_for(3)))
}

fn file_with(opens: Int, closed: [Text], waits: [Text]) -> Text {
  """
    starts: 2027-02-01
    opens: 2027-02-{opens} 19:30
    closed: {closed.join(" ")}
    A | 1d | 2d | 3d
    B | 1d | 2d | 6d
    C | 1d | 2d | 9d
    D | 1d | 1d | 2d | {waits.join(", ")}
    """
}

fn without(items: [Text], at: Int) -> List<Text> { items[..at] + items[at + 1..] }

test "a closed date or a wait gets a warning just if it could be left out" (seed: u32)
    with scenarios {
  var rng = random.new(seed)
  (opens, first) = (10 + rng.below(15), Date { year: 2027, month: 1, day: 28 }.day_number())
  closed = List.filled_by(rng.below(6), _ => "{Date.from_day_number(first + rng.below(32))}")
  waits: List<Text> = List.filled_by(rng.below(4), _ => ["A", "a", "B", "C"][rng.below(4)])
  text = file_with(opens, closed, waits)
  with_tool(() => {
    write_file("show", text)
    warnings = run_command("show -n 1").stderr
    for at, date in closed {
      is_needless = meaning(file_with(opens, without(closed, at), waits)) == meaning(text)
      expect warnings.contains(date) == is_needless
    }

    expect warnings.contains("line 7") == List
      .filled_by(waits.size, at => at)
      .any(at => meaning(file_with(opens, closed, without(waits, at))) == meaning(text))
  })
}

test "warnings come by kind: closed dates, waits, not before, and then today" with scenarios {
  with_tool(() => {
    write_file(
      "show.txt",
      """
        starts: 2027-02-01
        today: 2027-01-29
        opens: 2027-02-05 19:30
        closed: 2027-02-06
        Design | 1d | 2d | 3d | | done
        Build | 2d | 3d | 5d | Design | not before 2027-01-15
        Paint | 1d | 1d | 2d | Build, build
        """,
    )
    result = run_command("show.txt -n 500")
    expect result.stderr == """
      odds: show.txt: warning: line 4: check these closed dates, which change nothing: 2027-02-06
      odds: show.txt: warning: line 7: check this job's waits, which name "build" again
      odds: show.txt: warning: line 6: check this job's "not before", which is earlier than "starts": 2027-01-15
      odds: show.txt: warning: line 2: check "today", which is earlier than "starts" though work has begun: 2027-01-29

      """
    expect result.exit_code == 0 and result.stdout == saved_report("four-warnings")
  })
}

test "each circle gets a line of its own, with the other jobs that are caught in it"
    with scenarios {
  with_tool(() => {
    write_file(
      "show.txt",
      """
        starts: 2027-02-01
        opens: 2027-02-12 19:30
        Sew | 1h | 2h | 3h | Fit
        Fit | 1h | 2h | 3h | Sew, Alter
        Alter | 1h | 2h | 3h | Fit
        Parade | 1h | 2h | 3h | Alter
        Focus | 1h | 2h | 3h | focus
        """,
    )
    expect run_command("show.txt -n 100") == CommandResult {
      exit_code: 1,
      stderr: """
        odds: show.txt: jobs wait on each other in a circle: "Sew" (line 3) waits for "Fit" (line 4), which waits for "Sew". Also caught in it: "Alter" (line 5)
        odds: show.txt: jobs wait on each other in a circle: "Focus" (line 7) waits for "Focus"

        """,
    }
  })
}
