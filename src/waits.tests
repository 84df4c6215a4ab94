import ./sample_files { opens_friday, problems, with_today }

test "a job can't be repeated, or wait for one that isn't there" {
  expect problems(opens_friday + "Sew | 1h | 1h | 1h\nsew | 2h | 2h | 2h")
    == [`line 4: "sew" is already on line 3`]
  expect problems(opens_friday + "Sew | 1h | 1h | 1h | Cut")
    == [`line 3: there's no job named "Cut" to wait for`]
}

test "every circle is named" {
  jobs = """
    Sew | 1h | 1h | 1h | Fit
    Fit | 1h | 1h | 1h | Sew, Alter
    Alter | 1h | 1h | 1h | Fit
    Parade | 1h | 1h | 1h | Alter
    Focus | 1h | 1h | 1h | focus
    """

  expect problems(opens_friday + jobs) == [
    `jobs wait on each other in a circle: "Sew" (line 3) waits for "Fit" (line 4), which waits for "Sew". Also caught in it: "Alter" (line 5)`,
    `jobs wait on each other in a circle: "Focus" (line 7) waits for "Focus"`,
  ]
}

test "a circle is named whichever of its jobs are done" {
  jobs = """
    Sew | 1h | 2h | 3h | Fit | done
    Fit | 1h | 2h | 3h | Sew | {each("done", "left 0, 1h, 2h", "")}
    {each("", "Parade | 1h | 2h | 3h | Fit")}
    """

  expect problems(with_today + jobs) == [
    `jobs wait on each other in a circle: "Sew" (line 4) waits for "Fit" (line 5), which waits for "Sew"`,
  ]
}
