fn shown(count: Size, total: Size) -> Text {
  share = Share { count, total }
  "{share.percent()} {share.range()}"
}

test shown {
  1, 1             => "100% 20.6-100.0%"
  100_000, 200_000 => "50.0% 49.7-50.3%"
  0, 200_000       => "0% 0.0-0.1%"
  1, 200_000       => "<0.1% 0.0-0.1%"
  199_999, 200_000 => ">99.9% 99.9-100.0%"
  200_000, 200_000 => "100% 99.9-100.0%"
}

test "the intervals are those in Newcombe (1998)" {
  (count, total, low, high) = each(
    (81, 263, 0.2553, 0.3662),
    (15, 148, 0.0624, 0.1605),
    (0, 20, 0.0, 0.1611),
    (1, 29, 0.0061, 0.1718),
  )

  interval = Share { count, total }.interval()
  expect interval.0.is_near(low, 0.00005) and interval.1.is_near(high, 0.00005)
}

test "the interval holds the share that was seen" (share: Share) {
  (low, high) = share.interval()
  expect low - 1e-12 <= F64(share.count) / F64(share.total) <= high + 1e-12
}
