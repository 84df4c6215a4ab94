// Its days are six hours long.
fn small_show() -> Production {
  Production.parse("""
    starts: 2027-02-01
    today: 2027-02-03
    opens: 2027-02-19 19:30
    hours: 10:00-16:00
    Design      | 1d | 2d | 3d |        | done
    Build       | 3d | 4d | 8d | Design | left 2h, 1d, 2d 1h
    Paint E=mc2 | 0  | 1d | 2d | Build
    Décor       | 1h | 1d | 2d |        | not before 2027-02-10
    """)
}

fn reason_against(given: Str) -> Text? {
  show = small_show()
  _ = read_all(show, [given]) catch unusable {
    expect unusable.given == given
    return unusable.reason
  }

  none
}

test "a what-if names a job before its last =, and its days are the file's" {
  expect read_all(small_show(), ["Paint E=mc2=1.5d", "Build=1d 30m"])
    == [WhatIf { job: 2, minutes: 540 }, WhatIf { job: 1, minutes: 390 }]
}

test "a name is matched as in a job's waits, and spaces around either part don't matter" {
  (name, gap) = (each("Décor", "DÉCOR", "de\u{301}cor"), each("", "  ", "\t", "\u{a0}"))
  expect read_all(small_show(), ["{gap}{name}{gap}={gap}2h{gap}"])
    == [WhatIf { job: 3, minutes: 120 }]
}

test "a what-if needs an =, a job's name and a duration" {
  expect reason_against(each("", "Build", "Build 1d"))
    == `it has no "=". Write it as in "Build the revolve=7d 4h"`

  name = each("", "Decor", "Paint E", "Build=", "Build, Décor")
  expect reason_against("{name} =1d") == "there's no job named \"{name}\""

  duration = each("", "1", "1D", "-1h", "6 weeks", "1h, 2h, 3h", "4294967296m")
  expect reason_against("Build= {duration}")
    == "can't use \"{duration}\" as a duration. Write one such as 45m, 1.5d or 2h 30m"
}

test "a job can't have a second what-if, even an equal one" {
  second = each("Build=1d", " BUILD = 2d")
  expect read_all(small_show(), ["Build=1d", "Décor=1d", second]) fails Unusable {
    given: second,
    reason: `"Build" already has a what-if`,
  }
}

test "a what-if has to be within its job's estimates, or the time that it has left" {
  expect reason_against(each("Paint E=mc2=0", "Décor=1h", "Décor=2d", "Build=2h", "Build=2d 1h"))
    is none
  expect reason_against("Décor={each("0", "59m", "2d 1m", "4294967295m")}")
    == `it's outside the estimates for "Décor", which are 1h to 2d`
  expect reason_against("Build={each("119m", "2d 61m", "4d")}")
    == `it's outside the time that "Build" has left, which is 2h to 2d 1h`
}

test "a job that's done can't be given any time" {
  expect reason_against("Design=0") is none
  expect reason_against("Design={each("1m", "2d")}") == `"Design" is done, so it takes no more time`
}
