type Second = Int where 0 <= it < 200

test "a line gets the clock's answer, and the same one when it's read again" (
  lines: List<(Second, Second)>,
  later: Second,
  forgotten: Second,
) {
  var check = ClockCheck.new()
  for offset, (time, now) in lines {
    is_ahead = check.is_ahead(offset, Moment.from_seconds(time), Moment.from_seconds(now))
    expect is_ahead == (time > now + 60)
  }

  start = forgotten % (lines.size + 1)
  check.forget_before(start)
  for offset in start..lines.size {
    (time, now) = lines[offset]
    is_ahead = check.is_ahead(offset, Moment.from_seconds(time), Moment.from_seconds(later))
    expect is_ahead == (time > now + 60)
  }
}

test "it keeps about one cutoff a minute, even if every other line is skipped" {
  var check = ClockCheck.new()
  for second in 0..600 {
    now = Moment.from_seconds(second)
    expect not check.is_ahead(2 * second, now, now)
      and check.is_ahead(2 * second + 1, now + 61s, now)
  }

  expect check.cutoffs.size == 10
  check.forget_before(2 * 599)
  expect check.cutoffs.size == 1
}
