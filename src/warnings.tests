import ./production { Production }
import ./sample_files { opens_friday, with_today }

test "a closed date gets no warning just for being before today" {
  show = Production.parse("""
    starts: 2027-02-01
    today: 2027-02-09
    opens: 2027-02-12 19:30
    closed: 2027-01-29 2027-02-01 2027-02-06 2027-02-08 2027-02-09
    Sew | 1h | 2h | 3h
    """)

  expect show.closures.map(date => date.day) == [9]
  expect show.warnings
    == ["line 4: check these closed dates, which change nothing: 2027-01-29, 2027-02-06"]
}

test "a not before gets a warning if it's earlier than starts, but not just than today" {
  show = Production.parse("""
    {with_today}A | 1h | 1h | 1h | | not before 2027-01-31 23:59
    B | 1h | 1h | 1h | | not before 2027-02-01
    C | 1h | 1h | 1h | | not before 2027-03-01
    """)

  expect show.warnings
    == [`line 4: check this job's "not before", which is earlier than "starts": 2027-01-31`]
}

test "today gets one warning just if it's earlier than starts, and some job has begun" {
  (today, is_earlier) =
    each(("2026-02-03", true), ("2027-01-31", true), ("2027-02-01", false), ("2027-02-02", false))
  statuses = [("", false), ("not before 2027-02-03", false), ("done", true), ("left 0, 0, 0", true)]
  (first, second) = (statuses[each(0..4)], statuses[each(0..4)])
  show = Production.parse("""
    {opens_friday}A | 1h | 1h | 1h | | {first.0}
    B | 1h | 1h | 1h
    today: {today}
    C | 1h | 1h | 1h | | {second.0}
    """)

  warning = `line 5: check "today", which is earlier than "starts" though work has begun`
  expect show.warnings
    == if is_earlier and (first.1 or second.1) { ["{warning}: {today}"] } else { List<Text>() }
}
