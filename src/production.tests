const heading = "starts: 2027-02-01\nopens: 2027-02-05 12:00\n"

fn problems(text: Str) -> List<Text> {
  _ = Production.parse(text) catch refusal { return refusal.problems }
  []
}

test "a production with every setting" {
  show = Production.parse("""
    show: The Tempest
    Paint | 1h | 1d | 1d 30m | BUILD, Buy paint
    Build | 1d | 2d | 3d
    Buy paint | 0 | 5m | 10m |
    starts: 2027-02-01
    opens: 2027-02-08 11:00
    days: Mon Tue Sat
    hours: 10:00-16:00
    closed: 2027-02-02
    """)

  expect show.title == "The Tempest"
  expect show.job_names == ["Paint", "Build", "Buy paint"]
  expect show.model.estimates[0] == Estimate { shortest: 60, likeliest: 360, longest: 390 }
  expect show.model.plan.waits_for(0) == [1, 2]
  expect show.model.deadline == 2 * 360 + 60
  expect show.dates.map(date => date.day) == [1, 6, 8, 9, 13]
}

test "every circle is named" {
  jobs = """
    Sew | 1h | 1h | 1h | Fit
    Fit | 1h | 1h | 1h | Sew, Alter
    Alter | 1h | 1h | 1h | Fit
    Parade | 1h | 1h | 1h | Alter
    Focus | 1h | 1h | 1h | focus
    """

  expect problems(heading + jobs) == [
    `jobs wait on each other in a circle: "Sew" (line 3) waits for "Fit" (line 4), which waits for "Sew". Also caught in it: "Alter" (line 5)`,
    `jobs wait on each other in a circle: "Focus" (line 7) waits for "Focus"`,
  ]
}

test "a job can't be repeated, or wait for one that isn't there" {
  expect problems(heading + "Sew | 1h | 1h | 1h\nsew | 2h | 2h | 2h")
    == [`line 4: "sew" is already on line 3`]
  expect problems(heading + "Sew | 1h | 1h | 1h | Cut")
    == [`line 3: there's no job named "Cut" to wait for`]
}

test "durations have to be readable and in order" {
  expect problems(heading + "Sew | 1h | 2 | 3h")
    == [`line 3: can't use "2" as a duration. Write one such as 45m, 1.5d or 2h 30m`]
  expect problems(heading + each("Sew | 2h | 1h | 3h", "Sew | 1h | 1d | 7h"))
    == ["line 3: the durations have to be in the order shortest, likeliest, longest"]
}

test "there has to be work to do, and time to do it in" {
  expect problems(heading) == ["there are no jobs"]
  expect problems("starts: 2027-02-01\nopens: 2026-03-19 19:30\nSew | 1h | 2h | 3h")
    == ["there's no working time between the start and opening"]
}

test "a schedule that could overflow a lane or the calendar is refused" {
  text = each(
    heading + "A | 0 | 0 | 4294967295m\nB | 0 | 0 | 1m | A",
    "starts: 9999-12-01\nopens: 9999-12-02 12:00\nA | 0 | 0 | 30d",
  )

  expect problems(text)
    == ["at their longest, the jobs would take thousands of years, or run past the year 9999"]
}
