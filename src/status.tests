import ./production { Production }
import ./sample_files { opens_friday, problems, with_today }

fn status_of(text: Str) -> Status {
  Production.parse("{with_today}Sew | 1h | 2h | 3h | | {text}\nFit | 1h | 1h | 1h").statuses[0]
}

test "a status may be empty, and its words may be in any case" {
  expect status_of("") == :not_begun
  expect status_of(each("done", "DONE")) == :done
  expect status_of(each("left 0, 1d 4h, 2d", "Left\t 0,12h ,2d"))
    == :left(Estimate { shortest: 0, likeliest: 720, longest: 960 })
}

test "a last column that isn't a status is refused" {
  text = each("Cut", "done 2027-02-01", "left", "left 1h, 2h", "left 1h, 2h, 3h,", "left0, 0, 0")
  expect problems("{with_today}Sew | 1h | 2h | 3h | | {text}")
    == ["line 4: can't use \"{text}\" as a status. {status_examples}"]
}

test "a not before is a date, with or without a time" {
  date = Date { year: 2027, month: 3, day: 1 }
  expect status_of("not before 2027-03-01") == :not_before(NotBefore { date, clock: none })
  expect status_of("NOT  Before\t2027-03-01  00:00") == :not_before(NotBefore { date, clock: 0 })

  text = each(
    "not before",
    "before 2027-03-01",
    "notbefore 2027-03-01",
    "not before2027-03-01",
    "not after 2027-03-01",
    "not before 2027-02-29",
    "not before 14:00",
    "not before 2027-03-01 2pm",
    "not before 2027-03-01 14:00 done",
    "done, not before 2027-03-01",
  )

  expect problems("{with_today}Sew | 1h | 2h | 3h | | {text}")
    == ["line 4: can't use \"{text}\" as a status. {status_examples}"]
}

test "a job with a date has to take some time, even once the date has passed" {
  job = "Steel | {each("0", "0.1m")} | 1h | 1h | | not before {each("2027-02-01", "2027-02-15")}"
  expect problems(with_today + job)
    == [`line 4: a job with "not before" needs a shortest duration above 0`]
}

test "the time that's left has to be readable and in order, and so do a begun job's estimates" {
  expect problems(
    with_today + each("Sew | 1h | 2h | 3h | | left 1h, 2, 3h", "Sew | 1h | 2 | 3h | | done")
  ) == [`line 4: can't use "2" as a duration. Write one such as 45m, 1.5d or 2h 30m`]
  expect problems("{with_today}Sew | 1h | 2h | 3h | | left {each("2h, 1h, 3h", "1h, 1d, 7h")}")
    == ["line 4: the durations have to be in the order shortest, likeliest, longest"]
}

test "progress needs today" {
  (status, words) = each(("done", "done"), ("left 0, 1h, 2h", "under way"))
  expect problems("{opens_friday}Sew | 1h | 2h | 3h | | {status}\nFit | 1h | 2h | 3h | Sew")
    == ["line 3: \"Sew\" is {words}, so \"today\" is needed, as in \"today: 2027-02-09\""]
}

test "a job can't have begun before all that it waits for is done" {
  (status, words) = each(("done", "done"), ("left 0, 1h, 2h", "under way"))
  jobs = """
    Cut | 1h | 2h | 3h | | done
    Fit | 1h | 2h | 3h | Cut, Sew | {status}
    Sew | 1h | 2h | 3h | | {each("", "left 0, 0, 0", "not before 2027-02-01")}
    """

  expect problems(with_today + jobs)
    == ["line 5: \"Fit\" is {words}, but waits for \"Sew\" (line 6), which isn't done"]
}

test "a file whose jobs are all done is refused" {
  expect problems(with_today + "Sew | 1h | 2h | 3h | | done\nFit | 1h | 2h | 3h | Sew | done")
    == ["all the jobs are done, so there are no odds to give"]
}
