import ./plain_short

type FormNumber = Size where it < 4239  // The model ends at the next, which is 999B.
type Excess = Int where 0 <= it <= 1000

// A count that's on or near one that can be written briefly, so that every size is drawn.
data Count { form: FormNumber, excess: Excess }

fn Count.number(self) -> Int { plain_short.forms[@form].count + @excess }

fn expect_no_longer(count: Range) {
  (short, full) = (range(count, :short), range(count, :full))
  expect short.char_count() < full.char_count() or short == full
  expect short == plain_short.shorten_range(full)

  expect trend(:rising(count.low), :short).char_count()
    <= trend(:rising(count.low), :full).char_count()
  expect unlisted_sentence(count.high, :short).char_count()
    <= unlisted_sentence(count.high, :full).char_count()
}

test "an exact count of any size is written short just where that's shorter" {
  for form in plain_short.forms[..plain_short.forms.size - 1] {
    for count in [form.count, form.count + 1] {
      expect_no_longer(Range { low: count, high: count })
    }
  }
}

test "a range of any size is written short just where that's shorter" (one: Count, other: Count) {
  expect_no_longer(Range {
    low: min(one.number(), other.number()),
    high: max(one.number(), other.number()),
  })
}

test "a count that's too big for the model is written in billions" {
  (count, text) = each((1_000_000_000_000, "1,000B"), (1_000_000_000_001, "1,000B–1,001B"))
  expect range(Range { low: count, high: count }, :short) == text
}
