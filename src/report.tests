// It starts on a Monday, and opens on the Friday.
fn show_with(jobs: Str) -> Production {
  Production.parse("starts: 2027-02-01\nopens: 2027-02-05 19:30\n{jobs}")
}

test "finish dates skip the weekend, and mark opening" {
  finishes = Map.of_pairs([(5, 30), (2, 10), (4, 60)])
  expect finish_dates(show_with("A | 1d | 5d | 9d"), Tally {
    on_time: 70,
    late: 30,
    finishes,
    jobs: [],
  }) == """
    LIKELY FINISH
      10% chance by Wed 3 Feb 2027
      50% chance by Fri 5 Feb 2027
      80% chance by Mon 8 Feb 2027
      95% chance by Mon 8 Feb 2027

      Done by the end of  Chance        Range
      Wed 3 Feb 2027       10.0%    5.5-17.5%           #####
      Thu 4 Feb 2027       10.0%    5.5-17.5%
      Fri 5 Feb 2027       70.0%   60.4-78.2%  opening  ##############################
      Mon 8 Feb 2027        100%  96.3-100.0%  late     ###############

    """
}

test "the chart stays short, and ends with the last finish, however far apart they are" {
  show = show_with("A | 1d | 5d | 500d")
  last = each(0, 19, 20, 21, 39, 40, 499)
  var tally = Tally { on_time: 1, late: 1, finishes: Map.of_pairs([(0, 1)]), jobs: [] }
  tally.finishes.increment(last)
  rows = finish_chart(show, tally).lines().map(row => "{row}")
  expect rows.size <= 1 + max_chart_rows
  expect rows[1].contains("#")
  expect rows[rows.size - 1].starts_with("  {long_date(show.dates[last])}")
}
