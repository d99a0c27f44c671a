import ./plain_short { forms }

test "a round count is written the same whichever way it's rounded" {
  (count, text) = each(
    (0, "0"),
    (999, "999"),
    (1000, "1k"),
    (1500, "1.5k"),
    (2000, "2k"),
    (12_000, "12k"),
    (216_000, "216k"),
    (1_200_000, "1.2M"),
    (1_000_000_000, "1B"),
    (1_000_000_000_000, "1,000B"),
  )
  expect rounded_down(count) == text and rounded_up(count) == text
}

test "a count that isn't round goes down or up, even into the next unit" {
  (count, below, above) = each(
    (1001, "1k", "1.1k"),
    (1999, "1.9k", "2k"),
    (9901, "9.9k", "10k"),
    (10_001, "10k", "11k"),
    (168_870, "168k", "169k"),
    (999_001, "999k", "1M"),
    (1_000_001, "1M", "1.1M"),
    (9_999_999, "9.9M", "10M"),
    (999_999_999, "999M", "1B"),
    (9_900_000_001, "9.9B", "10B"),
  )
  expect rounded_down(count) == below and rounded_up(count) == above
}

test "every form is used for its own count, and for those between it and its neighbors" {
  for at, form in forms {
    expect rounded_down(form.count) == form.text and rounded_up(form.count) == form.text
    next = forms.get(at + 1) else continue
    if next.count == form.count + 1 { continue }
    for count in [form.count + 1, (form.count + next.count) / 2, next.count - 1] {
      expect rounded_down(count) == form.text and rounded_up(count) == next.text
    }
  }
}
