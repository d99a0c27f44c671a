import io
import random
import system { FakeDisk }
import ./summary { Range }

with Fs, Disk, FileInfo, FileControl = FakeDisk.new()

const path: Path = "views.log"
const settings = Settings { max_counters: 8, slice_length: 10s, slices_per_window: 2 }
const now = Moment.from_seconds(1000)

fn feed_of(contents: Str) -> Feed {
  io.save(path, contents)
  Feed.open(path, settings)
}

fn Feed.next_snapshot(edit self, clock: Moment = now) -> Snapshot {
  @poll(clock) else panic("there's nothing new")
}

fn Snapshot.recent(self, question: Str) -> Range? {
  @chart.rows.first_where(row => row.question == question)?.recent
}

fn exactly(count: Int) -> Range { Range { low: count, high: count } }

test "there's a snapshot at first, and then only when the file grows" {
  var feed = feed_of("")
  expect feed.poll(now) == Snapshot {}
  expect feed.poll(now) is none

  io.open_to_write(path).add("135 a\n131 a\nwhat\n")
  snapshot = feed.next_snapshot()
  expect snapshot.recent("a") == exactly(2) and snapshot.skipped == Skipped { unreadable: 1 }
  expect snapshot.times == Times {
    earlier_start: Moment.from_seconds(100),
    recent_start: Moment.from_seconds(120),
    latest_view: Moment.from_seconds(135),
  }

  expect feed.poll(now) is none
}

test "a backlog is read in steps, and a busy writer can't hold up the snapshot" {
  var feed = feed_of("100 a\n".repeat(5000)), percents = List<Int>()
  while feed.poll(now, max_bytes: 1) is none {
    percents.push(feed.percent_read() else panic("the round is over"))
    io.open_to_write(path).add("100 b\n".repeat(5000))
  }

  expect 1 <= percents.size <= 4 and percents.is_sorted() and feed.percent_read() is none
}

test "a backlog of more than one poll's bytes takes two polls" {
  var feed = feed_of("100 a\n" + (" ".repeat(9000) + "\n").repeat(260) + "100 a\n")
  expect feed.poll(now) is none and feed.next_snapshot().recent("a") == exactly(2)
}

test "a file that's replaced isn't counted on top of the old one" {
  var feed = feed_of("100 a\n100 a\n")
  _ = feed.next_snapshot()
  io.save(path, "100 a\n100 a\n100 a\n")
  expect feed.poll(now) == Snapshot {} and feed.restarted == now
  expect feed.next_snapshot().recent("a") == exactly(3)
}

test "a failed read loses nothing, and counts nothing twice" {
  var feed = feed_of("100 a\n".repeat(5000))
  expect feed.poll(now, max_bytes: 1) is none
  Fs.denied = ["views.log"]
  expect feed.poll(now) fails io.Error { reason: :denied, .. }
  Fs.denied = []
  expect feed.next_snapshot().recent("a") == exactly(5000)
}

test "a pin makes the past exact, and there's no snapshot until it has" {
  var feed = feed_of("100 a\n100 b\n100 c\n".repeat(2000))
  expect feed.next_snapshot().recent("a") != exactly(2000)
  expect feed.toggle_pin("a") and feed.poll(now, max_bytes: 1) is none
  expect feed.history("a") is none
  expect feed.next_snapshot().recent("a") == exactly(2000)
  expect feed.history("a") == [0, 0, 0, 2000].map(count => exactly(count))
}

test "a view that was skipped as in the future isn't counted by a pin, once its time has come" {
  io.save(path, "1000 a\n1062 a\n")
  var feed = Feed.open(path, Settings { ..settings, slice_length: 1m })
  before = feed.next_snapshot()
  expect before.recent("a") == exactly(1) and before.skipped == Skipped { in_the_future: 1 }

  expect feed.toggle_pin("a")
  after = feed.next_snapshot(now + 3s)
  expect after.recent("a") == exactly(1)
  expect after.skipped == before.skipped and after.times == before.times
}

test "a view that was counted isn't lost by a pin, after the clock is put back" {
  var feed = feed_of("1000 a\n1000 a\n")
  _ = feed.next_snapshot()
  expect feed.toggle_pin("a")
  expect feed.next_snapshot(now - 1h).recent("a") == exactly(2)
}

test "a file that's cut short in the middle of a recount starts the board again" {
  var feed = feed_of("100 a\n".repeat(5000))
  _ = feed.next_snapshot()
  expect feed.toggle_pin("a") and feed.poll(now, max_bytes: 1) is none

  io.open_to_write(path).resize(4000 * "100 a\n".size)
  expect feed.poll(now) == Snapshot {} and feed.restarted == now
  expect feed.next_snapshot().recent("a") == exactly(4000)
}

test "a recount that doesn't get back to the last view starts the board again" {
  var feed = feed_of("100 a\n100 a\n" + "\n".repeat(1000))
  _ = feed.next_snapshot()
  io.open_to_write(path).write_at("100 a\n".size, "#")  // The follower doesn't look this far back.

  expect feed.toggle_pin("a")
  expect feed.poll(now) == Snapshot {} and feed.restarted == now
  expect feed.next_snapshot().recent("a") == exactly(1)
}

test "a pin is refused if it would take a slice's last shared counter" {
  var feed = feed_of("100 a\n")
  expect feed.toggle_pin("a") and not feed.toggle_pin("b")
  expect feed.toggle_pin("a") and feed.toggle_pin("b")
}

test "pins outlast a file that's replaced" {
  var feed = feed_of("100 x\n200 y\n300 z\n")
  _ = feed.next_snapshot()
  expect feed.toggle_pin("a")
  io.save(path, "100 a\n100 b\n100 c\n")
  expect feed.poll(now) == Snapshot {} and feed.next_snapshot().recent("a") == exactly(1)
}

type Question = Int where 0 <= it < 5
type Jump = Int where -45 <= it <= 25
type Step = view(Jump, Question) | nonsense | padding | pin(Question) | poll_a_little | poll

test "pinning at any time gives what pinning from the start would have" (steps: List<Step>) {
  roomy = Settings { ..settings, max_counters: 12 }
  io.save(path, "")
  var feed = Feed.open(path, roomy), latest = 100
  for step in steps {
    match step {
      :view(jump, question) => {
        io.open_to_write(path).add("{latest + jump} {question}\n")
        latest += max(jump, 0)
      }
      :nonsense => io.open_to_write(path).add("oops\n")
      :padding => io.open_to_write(path).add(" ".repeat(9000) + "\n")  // This is over one chunk.
      :pin(question) => _ = feed.toggle_pin("{question}")
      :poll_a_little => _ = feed.poll(now, max_bytes: 1)
      :poll => _ = feed.poll(now)
    }
  }

  // The first poll may only finish an old round.
  whole_file = io.open(path).size()
  for _ in 0..2 { _ = feed.poll(now, max_bytes: whole_file) }
  var fresh = Feed.open(path, roomy, feed.tally.board.pins)
  expect fresh.poll(now, max_bytes: whole_file) == feed.snapshot()
}

type Tick = Int where -70 <= it <= 70
type Lead = Int where -30 <= it <= 130
type TimedStep = view(Lead, Question) | tick(Tick) | pin(Question) | pin_twice(Question)

// The feeds first read each line at the same moment, but only one of them ever reads it again.
test "however the clock moves, a recount changes nothing" (steps: List<TimedStep>) {
  roomy = Settings { ..settings, max_counters: 40 }  // Every question has a counter.
  io.save(path, "")
  var feed = Feed.open(path, roomy), undisturbed = Feed.open(path, roomy), clock = now
  for step in steps {
    match step {
      :view(lead, question) => io.open_to_write(path).add("{clock.seconds() + lead} {question}\n")
      :tick(seconds) => clock += 1s * seconds
      :pin(question) => expect feed.toggle_pin("{question}")
      :pin_twice(question) => for _ in 0..2 { expect feed.toggle_pin("{question}") }
    }

    _ = feed.poll(clock)
    _ = undisturbed.poll(clock)
    (recounted, expected) = (feed.snapshot(), undisturbed.snapshot())
    expect recounted.times == expected.times and recounted.skipped == expected.skipped
    for question in 0..5 {
      expect feed.history("{question}") == undisturbed.history("{question}")
    }
  }
}

// The padding makes a recount take several reads.
const padded_views = ["900 a", "975 b", "1062 a", "oops", "990 a", "940 b", "1000 c", "1000 a"]
  .map(line => "{line}\n{" ".repeat(5000)}\n")
  .join("")

test "a recount that's interrupted by pins, the clock and failed reads still ends right" {
  io.save(path, padded_views)
  roomy = Settings { ..settings, max_counters: 12 }
  var feed = Feed.open(path, roomy), pinned_all_along = Feed.open(path, roomy, Set.of(["a", "b"]))
  _ = feed.next_snapshot()
  polls_between_pins = each(0..4)

  simulate(() => {
    expect feed.toggle_pin("a")
    for _ in 0..polls_between_pins {
      _ = feed.poll(now + 1h, max_bytes: 1) catch _ { none }
    }

    expect feed.toggle_pin("b")
    _ = feed.poll(now - 1h) catch _ { none }
  })

  _ = feed.poll(now + 1h)
  expect feed.restarted is none and feed.snapshot() == pinned_all_along.next_snapshot()
  expect feed.snapshot().recent("a") == exactly(2)
  expect feed.snapshot().skipped == Skipped { unreadable: 1, too_old: 1, in_the_future: 1 }
}

test "an old file is let go as soon as its views have left the windows" {
  io.save(path, "100 a\n139 a\n")
  var feed = Feed.open(path, settings, is_rotated: true)
  old_file = io.open_to_write(path)
  io.save(path, "169 a\n")
  _ = feed.next_snapshot()
  while_needed = Fs.open_count()

  io.open_to_write(path).add("{each(170, 900)} a\n")
  before = feed.next_snapshot()
  expect Fs.open_count() == while_needed - 1

  // A pin doesn't need it either, even to know that it isn't too early.
  old_file.resize(0)
  expect feed.toggle_pin("a")
  after = feed.next_snapshot()
  expect feed.restarted is none and after.recent("a") == before.recent("a")
  expect after.chart.coverage == :gap
}

const unbroken_path: Path = "unbroken.log"

// A server that goes on writing to a rotated file until it reopens its log. Each line that should
// count is also written to a file that's never rotated.
type Server { file: io.File, is_behind: Bool = false, left_behind: List<io.File> = [] }

fn Server.write(self, line: Str) {
  @file.add("{line}\n")
  io.open_to_write(unbroken_path).add("{line}\n")
}

fn Server.reopen(edit self, leaves_half_a_line: Bool) {
  if not replace(edit @is_behind, false) { return }
  if leaves_half_a_line {
    @file.add("100 0")
    io.open_to_write(unbroken_path).add("oops\n")
  }

  @left_behind.push(replace(edit @file, io.open_to_write(path)))
}

type RotationStep = other(Step) | rotate | reopen(Bool) | write_too_late

type Rotations { feed: Feed, server: Server, latest: Int = 100 }

fn Rotations.new(outbreak_gain: Int? = none) -> Rotations {
  for name in [path, unbroken_path] { io.save(name, "") }
  feed = Feed.open(path, Settings { ..settings, max_counters: 12, outbreak_gain }, is_rotated: true)
  Rotations { feed, server: Server { file: io.open_to_write(path) } }
}

fn Rotations.run(edit self, step: RotationStep) {
  match step {
    :other(:view(jump, question)) => {
      @server.write("{@latest + jump} {question}")
      @latest += max(jump, 0)
    }
    :other(:nonsense) => @server.write("oops")
    :other(:padding) => @server.write(" ".repeat(9000))
    :other(:pin(question)) => _ = @feed.toggle_pin("{question}")
    :other(:poll_a_little) => _ = @feed.poll(now, max_bytes: 1)
    :other(:poll) => @expect_unbroken()
    :rotate => {
      io.save(path, "")  // This deletes the old file too.
      @server.is_behind = true
      _ = @feed.poll(now, max_bytes: 1)  // The board has to see each file while it has the name.
    }
    :reopen(leaves_half_a_line) => @server.reopen(leaves_half_a_line)
    :write_too_late => {
      @server.write("")
      _ = @feed.poll(now, max_bytes: 1)
      for file in @server.left_behind { file.add("\n{@latest} 0\n") }
    }
  }
}

fn Feed.finish_round(edit self) -> Snapshot? { @poll(now, max_bytes: 1 << 40, max_check_time: 24h) }

fn Rotations.expect_unbroken(edit self) {
  @server.write("")  // An unfinished line is only skipped once a newer file has a whole one.

  // The first poll may only finish an old round.
  for _ in 0..2 { _ = @feed.finish_round() }
  var unbroken = Feed.open(unbroken_path, @feed.tally.board.settings, @feed.tally.board.pins)
  expect @feed.restarted is none and unbroken.finish_round() == @feed.snapshot()
}

test "a rotated log gives what an unbroken one would, whenever pins change" (
  steps: List<RotationStep>,
) {
  var rotations = Rotations.new()
  for step in steps { rotations.run(step) }
  rotations.expect_unbroken()
}

test "a rotated log gives what an unbroken one would, if reads fail in a rotation and a recount" {
  var rotations = Rotations.new()
  for question in 0..5 {
    for step in [
      RotationStep.other(:view(10, question)),
      :other(:padding),
      :rotate,
      :reopen(true),
    ] {
      rotations.run(step)
    }
  }

  rotations.run(:other(:view(0, 1)))
  expect rotations.feed.toggle_pin("1")
  io.save(path, "")
  rotations.server.is_behind = true
  rotations.server.reopen(true)
  rotations.server.write("150 2")
  simulate(
    () => for _ in 0..8 {
      _ = rotations.feed.poll(now, max_bytes: 1) catch _ { none }
    }
  )

  rotations.expect_unbroken()
}

const with_outbreaks = Settings { ..settings, max_counters: 12, outbreak_gain: 1 }

test "a poll stops after a check once its time is up, and the next goes on from there" {
  too_long = "x".repeat(70_000)
  io.save(path, "100 a\n110 a\noops\n120 a\n{too_long}\n130 b\n130 b\n140 a\n140 a\n")
  var feed = Feed.open(path, with_outbreaks), percents = List<Int>()
  for checks in 1..=4 {
    expect feed.poll(now, max_check_time: 0s) is none and feed.tally.outbreaks.check_count == checks
    percents.push(feed.percent_read() else panic("the round is over"))
  }

  expect percents == [0, 99, 99, 99]
  var unhurried = Feed.open(path, with_outbreaks)
  expect feed.poll(now, max_check_time: 0s) == unhurried.next_snapshot()
  expect feed.snapshot().skipped == Skipped { unreadable: 2 }
}

test "without --outbreak, a poll never stops for time" {
  var feed = feed_of("100 a\n110 a\n120 a\n")
  expect feed.poll(now, max_check_time: 0s) is not none
}

fn Feed.outbreaks(self) -> List<Text> {
  @tally.outbreaks.listed.map(entry => {
    "{entry.question} {entry.began} {entry.before} {entry.bar} {entry.peak} {entry.state}"
  })
}

type HurriedStep = other(RotationStep) | next_slice(Question) | poll_one_check

// Each pin is taken off again before the next poll, so it only makes a recount.
fn Rotations.run_hurried(edit self, step: HurriedStep) {
  match step {
    :other(:other(:pin(question))) => {
      before = @feed.outbreaks()
      for _ in 0..2 {
        expect @feed.toggle_pin("{question}") and @feed.outbreaks() == before
      }
    }
    :other(other) => @run(other)
    :next_slice(question) => @run(:other(:view(10, question)))
    :poll_one_check => _ = @feed.poll(now, max_check_time: 0s)
  }
}

fn Rotations.expect_same_outbreaks(edit self) {
  @expect_unbroken()
  var unbroken = Feed.open(unbroken_path, @feed.tally.board.settings)
  _ = unbroken.finish_round()
  expect @feed.outbreaks() == unbroken.outbreaks()
  expect @feed.tally.outbreaks.check_count == unbroken.tally.outbreaks.check_count
  expect @feed.tally.outbreaks.last_gap_check == unbroken.tally.outbreaks.last_gap_check
}

test "the same views give the same outbreaks, however they're read, rotated and recounted" (
  steps: List<HurriedStep>,
) {
  var rotations = Rotations.new(outbreak_gain: 1)
  for step in steps { rotations.run_hurried(step) }
  rotations.expect_same_outbreaks()
}

test "the same views give the same outbreaks on a long run, with few counters and failed reads" {
  var rotations = Rotations.new(outbreak_gain: 1), rng = random.new(1)
  for _ in 0..600 {
    rotations.run_hurried(match rng.below(40) {
      0 => :other(:rotate)
      1 | 2 => :other(:reopen(true))
      3 => :other(:other(:pin(1)))
      4 => :other(:other(:padding))
      5 | 6 => :poll_one_check
      7 | 8 => :other(:other(:view(-rng.below(45), rng.below(5))))
      9..=12 => :next_slice(rng.below(5))
      else => :other(:other(:view(0, rng.below(1 + rotations.latest / 10 % 5))))
    })
  }

  for question in 0..5 { rotations.run_hurried(:next_slice(question)) }
  simulate(
    () => for _ in 0..6 {
      _ = rotations.feed.poll(now, max_check_time: 0s) catch _ { none }
    }
  )

  rotations.expect_same_outbreaks()
  expect rotations.feed.outbreaks().size >= 5
  expect rotations.feed.tally.outbreaks.listed.any(entry => not entry.peak.is_exact())
}
