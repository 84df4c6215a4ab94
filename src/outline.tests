import ./sample_files { problems }

test "settings and jobs are found among comments, blank lines and Windows line endings" {
  outline = Outline.parse(
    "\u{feff}// A | B\r\n\r\n Show : Act 1: Storm\r\n#2 boom|1h|2h|3h\r\nFocus | 1m | 2m | 3m | a, b c | Done \r\n"
  )
  expect outline.setting(:show, value => some("{value}")) == "Act 1: Storm"
  expect outline.setting(:hours, value => some("{value}")) == "09:00-17:00"
  expect outline.jobs == [
    JobLine {
      line: 4,
      name: "#2 boom",
      shortest: "1h",
      likeliest: "2h",
      longest: "3h",
      waits_for: [],
      status: "",
    },
    JobLine {
      line: 5,
      name: "Focus",
      shortest: "1m",
      likeliest: "2m",
      longest: "3m",
      waits_for: ["a", "b c"],
      status: "Done",
    },
  ]
}

test "a setting can't be missing, unreadable, unknown or repeated" {
  expect problems("") == [`"starts" has to be set, as in "starts: 2027-02-01"`]
  expect problems("\nstarts: soon")
    == [`line 2: can't read this setting. Write it as in "starts: 2027-02-01"`]
  expect problems("start: 2027-02-01")
    == [`line 1: "start" isn't a setting. They are show, starts, opens, days, hours, closed, today`]
  expect problems("show: A\nshow: B") == [`line 2: "show" is already set on line 1`]
}

test "a line that isn't a whole job is refused" {
  expect problems("Paint 1d 2d 4d") == [
    `line 1: expected a setting, as in "starts: 2027-02-01", or a job, as in "Paint | 1d | 2d | 4d"`,
  ]
  expect problems(each("Paint | 1d | 2d", "Paint | 1d | 2d | 4d | Build | done | Buy")) == [
    "line 1: a job is written as: name | shortest | likeliest | longest | jobs that it waits for | status",
  ]
  expect problems(" | 1d | 2d | 4d") == ["line 1: the job has no name"]
  expect problems("Cut, sew | 1d | 2d | 4d") == ["line 1: a job's name can't have a comma in it"]
}

test "a lone carriage return can't hide a job or a setting" {
  expect problems(each("// Set\rBuild | 9d | 9d | 9d", "show: Lear\rclosed: 2027-02-02"))
    == ["line 1: a carriage return splits this line in two"]
}

test "nor can the other characters that an editor shows as a line break" {
  expect problems("// Set\u{2028}Build | 9d | 9d | 9d")
    == ["line 1: a line separator splits this line in two"]
  expect problems("show: Lear\u{b}closed: 2027-02-02")
    == ["line 1: a vertical tab splits this line in two"]
}

test "a break at either end of a line hides nothing, so it's allowed" {
  rest = "opens: 2027-02-05 12:00\nSew | 1h | 2h | 3h"
  expect problems("\u{c}// Page 2\u{2028}\nstarts: 2027-02-01\r\r\n{rest}") == []
}

test "a job stays commented out after a no-break space, or a second file's byte-order mark" {
  outline = Outline.parse("show: Lear\n{each("\u{a0}", "\u{feff}")}// Rebuild | 20d | 20d | 20d")
  expect outline.jobs.is_empty()
}

test "a setting that runs into the next job isn't taken for that job's name" {
  expect problems("closed: 2027-02-15 Print posters | 1d | 1d | 2d")
    == [`line 1: this has both the setting "closed" and a job. Give each its own line`]
}

test "nor is today" {
  expect problems("Today: 2027-02-09 Print posters | 1d | 1d | 2d")
    == [`line 1: this has both the setting "today" and a job. Give each its own line`]
}

test "a job's name may still have a colon, or be a setting's word" {
  name = each("Show: run-through", "Act 1: closed", "Closed rehearsal", "Hours", "Today")
  expect Outline.parse("{name} | 1d | 1d | 2d").jobs[0].name == name
}
