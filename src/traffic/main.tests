test "each view is a time and a question, and an outage peaks in the middle of its period" {
  var rng = random.new(1)
  (calm, peak) = (views_in(0, 1000, edit rng), views_in(120, 1000, edit rng))
  expect peak.lines().count(line => line.starts_with("1970-01-01T00:02:00Z ")) == 1000
  expect calm.count(outages[0]) == 0 and 150 < peak.count(outages[0]) < 250
}
