// Counts that are written briefly, such as 1.5k and 216k. Most counts have no such form, so a
// caller has to say which way to round, and can choose the way that keeps its statement true.

table Unit | size: Int     | letter: Str {
  one      | 1             | ""
  thousand | 1000          | "k"
  million  | 1_000_000     | "M"
  billion  | 1_000_000_000 | "B"
}

// Whether a count can be written briefly with nothing lost.
spec fn is_round(count: Int) -> Bool {
  count < 1000
    or (count < 10_000 and count % 100 == 0)
    or (count < 1_000_000 and count % 1000 == 0)
    or (count < 10_000_000 and count % 100_000 == 0)
    or (count < 1_000_000_000 and count % 1_000_000 == 0)
    or (count < 10_000_000_000 and count % 100_000_000 == 0)
    or count % 1_000_000_000 == 0
}

pub fn rounded_down(count: Int) -> Text { write(round_down(count)) }

pub fn rounded_up(count: Int) -> Text { write(round_up(count)) }

fn round_down(count: Int) -> Int {
  claim result <= count and is_round(result)
  claim every other: Int {
    if is_round(other) and other <= count { other <= result }
  }

  count - count % precision(count)
}

fn round_up(count: Int) -> Int {
  claim result >= count and is_round(result)
  claim every other: Int {
    if is_round(other) and other >= count { other >= result }
  }

  count.round_up(precision(count))
}

table unit_of(count: Int) -> Unit {
  ..1000          => :one
  ..1_000_000     => :thousand
  ..1_000_000_000 => :million
  else            => :billion
}

// What the last digit that may be written is worth. There's a decimal below ten of a unit.
fn precision(count: Int) -> Int {
  size = unit_of(count).size
  if size > 1 and count < 10 * size { size / 10 } else { size }
}

fn write(count: Int) -> Text {
  proved require is_round(count)

  unit = unit_of(count)
  (whole, tenths) = (count / unit.size, count % unit.size * 10 / unit.size)
  decimal = if tenths == 0 { "" } else { ".{tenths}" }
  "{whole.with_commas()}{decimal}{unit.letter}"
}
