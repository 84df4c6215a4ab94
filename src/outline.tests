import random
import ./production { Production }
import ./sample_files { any_lines, opens_friday, problems, report_for }

test "settings and jobs are found among comments, blank lines and Windows line endings" {
  outline = Outline.parse(
    "\u{feff}// A | B\r\n\r\n Show : Act 1: Storm\r\n#2 boom|1h|2h|3h\r\nFocus | 1m | 2m | 3m | a, b c | Done \r\n"
  )
  expect outline.setting(:show, value => some("{value}")) == "Act 1: Storm"
  expect outline.setting(:hours, value => some("{value}")) == "09:00-17:00"
  expect outline.jobs == [
    JobLine {
      line: 4,
      name: "#2 boom",
      shortest: "1h",
      likeliest: "2h",
      longest: "3h",
      waits_for: [],
      status: "",
    },
    JobLine {
      line: 5,
      name: "Focus",
      shortest: "1m",
      likeliest: "2m",
      longest: "3m",
      waits_for: ["a", "b c"],
      status: "Done",
    },
  ]
}

test "a setting can't be missing, unreadable, unknown or repeated" {
  expect problems("") == [`"starts" has to be set, as in "starts: 2027-02-01"`]
  expect problems("\nstarts: soon")
    == [`line 2: can't read this setting. Write it as in "starts: 2027-02-01"`]
  expect problems("start: 2027-02-01")
    == [`line 1: "start" isn't a setting. They are show, starts, opens, days, hours, closed, today`]
  expect problems("show: A\nshow: B") == [`line 2: "show" is already set on line 1`]
}

test "a line that isn't a whole job is refused" {
  expect problems("Paint 1d 2d 4d") == [
    `line 1: expected a setting, as in "starts: 2027-02-01", or a job, as in "Paint | 1d | 2d | 4d"`,
  ]
  expect problems(each("Paint | 1d | 2d", "Paint | 1d | 2d | 4d | Build | done | Buy")) == [
    "line 1: a job is written as: name | shortest | likeliest | longest | jobs that it waits for | status",
  ]
  expect problems(" | 1d | 2d | 4d") == ["line 1: the job has no name"]
  expect problems("Cut, sew | 1d | 2d | 4d") == ["line 1: a job's name can't have a comma in it"]
}

test "a setting that runs into the next job isn't taken for that job's name" {
  expect problems("closed: 2027-02-15 Print posters | 1d | 1d | 2d")
    == [`line 1: this has both the setting "closed" and a job. Give each its own line`]
}

test "a today line that runs into the next job isn't taken for that job's name" {
  expect problems("Today: 2027-02-09 Print posters | 1d | 1d | 2d")
    == [`line 1: this has both the setting "today" and a job. Give each its own line`]
}

test "a job's name may have a colon, or be a setting's word" {
  name = each("Show: run-through", "Act 1: closed", "Closed rehearsal", "Hours", "Today")
  expect Outline.parse("{name} | 1d | 1d | 2d").jobs[0].name == name
}

// Only a title or a comment can be any text, so only those may swallow what follows.
test "a calendar setting or a job that runs into the next line is refused" (seed: u32) {
  var rng = random.new(seed)
  var lines = any_lines(edit rng).filter(line => not line.starts_with("//"))
  lines.push("Print posters | 1h | 2h | 3h")  // Nothing waits for this, so it wouldn't be missed.
  gap = each("", " ")
  for first, line in lines {
    if line.starts_with("show:") { continue }
    for second in [rng.below(lines.size), lines.size - 1] {
      if second == first { continue }
      var joined = copy lines
      joined[first] += gap + lines[second]
      joined.remove(second)
      expect report_for(joined.join("\n")) is none
    }
  }
}

test "a job's name may begin with # and a digit, or have a # further on" {
  name = each("#{each(0..=9)} electric", "#2nd coat", "#2", "Hang the # 1 boom")
  show =
    Production.parse("{opens_friday}// # Lights\n{name} | 1d | 1d | 2d\nFocus | 0 | 0 | 0 | {name}")
  expect show.job_names.written == [name, "Focus"]
  expect show.model.plan.waits_for(1) == [0]
}
