// Keeps a tally up with its file, a little at a time, so that the keys still work during a backlog.
//
// It reads in rounds. Each goes as far as the file reached when the round began, and then takes a
// snapshot. So the screen never shows counts from the middle of a backlog.
import ./board { Settings }
import ./budget { Budget }
import ./chart { Chart }
import ./log_files { LogFiles }
import ./summary { Range }
import ./tally { Skipped, Tally }

// Each of these takes about as long as a frame.
const bytes_per_poll = 2 << 20
const check_time_per_poll = 20ms

// The earlier window runs up to `recent_start`, and the recent one from there to `latest_view`.
pub data Times { earlier_start: Moment, recent_start: Moment, latest_view: Moment }

pub data Snapshot {
  chart: Chart = Chart {},
  times: Times? = none,
  counters_in_use: Int = 0,
  skipped: Skipped = Skipped {},
}

data Round {
  start: Size,
  end: Size,
  // If the last poll ran out of time within a chunk, the log has been read past this line.
  resume_at: Size? = none,
}

pub type Feed {
  pub readonly tally: Tally,
  // When the board last had to start again, because the file was replaced.
  pub readonly restarted: Moment? = none,
  log: LogFiles,
  round: Round? = none,
  // Where the next round has to begin, because the pins have changed.
  recount_from: Size? = none,
  needs_snapshot: Bool = true,
}

pub fn Feed.open(
  path: Path,
  settings: Settings,
  pins: Set<Text> = Set(),
  is_rotated: Bool = false,
) -> Feed {
  Feed { tally: Tally.new(settings, pins), log: LogFiles.open(path, is_rotated) }
}

// Returns a snapshot if there's something new to show. After a failure, it can be called again.
pub fn Feed.poll(
  edit self,
  now: Moment,
  max_bytes: Size = bytes_per_poll,
  max_check_time: Duration = check_time_per_poll,
) -> Snapshot? {
  claim @tally.board.settings == old @tally.board.settings
  claim @tally.board.pins == old @tally.board.pins
  claim @restarted == now or (old @tally.reading.entries).is_prefix_of(@tally.reading.entries)

  // A snapshot is blank because the board has started again, or else it shows a board that has all
  // the views that were read. It's never from the middle of a recount.
  claim if succeeds and result is some(snapshot) {
    (snapshot == Snapshot {} and @restarted == now and @tally.reading.entries.is_empty())
      or (snapshot.chart == Chart.of(@tally.board)
        and snapshot.counters_in_use == @tally.board.counters_in_use()
        and if @tally.reading.is_in_step { @tally.reading.is_on(@tally.board) })
  }

  if @log.is_replaced(@next_offset()) { return @restart(now) }
  @log.follow_rotation()

  round = @resume_round()
  var budget = Budget.new(@log.offset(), max_bytes, max_check_time)
  if @read_round(round, edit budget, now) { @end_round(now) } else { none }
}

// Where the next poll reads from.
fn Feed.next_offset(self) -> Size { @offset_to_reread() else @log.offset() }

fn Feed.offset_to_reread(self) -> Size? { @recount_from else @round?.resume_at }

// Takes the log back to any lines that have to be read again, and begins a round if there's none.
fn Feed.resume_round(edit self) -> Round {
  if @offset_to_reread() is some(offset) { @log.rewind(offset) }
  @recount_from = none
  round = match @round {
    some(begun) => Round { ..begun, resume_at: none }
    none => Round { start: @log.offset(), end: @log.size() }
  }

  @round = round
  round
}

// Gives the round's lines to the tally, as far as the budget allows. Returns true if that was all.
fn Feed.read_round(edit self, round: Round, edit budget: Budget, now: Moment) -> Bool {
  while @log.offset() < round.end {
    invariant (old @tally.reading.entries).is_prefix_of(@tally.reading.entries)

    if not budget.allows_chunk_at(@log.offset()) { return false }
    @needs_snapshot = true
    has_read = @log.read_chunk(line => {
      if not budget.admit(line) { return }
      has_checked = @tally.add_line(line, now)
      if has_checked { budget.note_check() }
    })

    if budget.first_refused is some(offset) {
      @round = Round { ..round, resume_at: offset }
      return false
    }

    if not has_read {
      @round = none  // The file has changed under this round, and the next poll will find out how.
      return false
    }
  }

  true
}

// Returns a snapshot if there's something new to show.
fn Feed.end_round(edit self, now: Moment) -> Snapshot? {
  @round = none

  // If the recount has run out of lines, they were changed further back than the follower looks.
  if @tally.is_recounting() { return @restart(now) }
  @log.forget_before(@tally.recount_start())
  if replace(edit @needs_snapshot, false) { @snapshot() } else { none }
}

// The new file may repeat or leave out views of the old one, so none of the counts can be kept.
fn Feed.restart(edit self, now: Moment) -> Snapshot {
  fresh = Feed.open(@log.path, @tally.board.settings, @tally.board.pins, @log.is_rotated)
  self = Feed { ..fresh, restarted: now }
  Snapshot {}
}

// Pins or unpins a question. The next round counts the board's views again, so that a pin is exact
// for the past too. Returns false if there's no counter to spare for another pin.
pub fn Feed.toggle_pin(edit self, question: Str) -> Bool {
  spec was = old @tally.board
  claim result == (was.pins.has(question) or was.shared_counters() > 1)
  claim every other: Text {
    @tally.board.pins.has(other) == (was.pins.has(other) != (result and other == question))
  }

  claim @tally.board.settings == was.settings
  claim identical(@tally.outbreaks, old @tally.outbreaks)
  claim @tally.reading.entries == old @tally.reading.entries
    and @tally.reading.is_in_step == old @tally.reading.is_in_step

  var pins = copy @tally.board.pins
  if pins.has(question) { _ = pins.swap_remove(question) } else { pins.add(question) }
  if pins.size > @tally.board.settings.max_pins() { return false }

  @recount_from = @tally.rewind(pins)
  @round = none
  @needs_snapshot = true
  true
}

// How much of this round has been read, or none if the last snapshot is up to date.
pub fn Feed.percent_read(self) -> Int? {
  round = @round else return if @needs_snapshot { 0 } else { none }
  if round.end <= @next_offset() { return none }
  100 * (@next_offset() - round.start) / (round.end - round.start)
}

// A question's views in each slice, oldest first. It's none while the board is ahead of or behind
// the last snapshot.
pub fn Feed.history(self, question: Str) -> List<Range>? {
  if @needs_snapshot { return none }
  @tally.board.slices.map(slice => slice.range(question))
}

fn Feed.snapshot(self) -> Snapshot {
  counts = @tally.board
  Snapshot {
    chart: Chart.of(counts),
    times: counts.latest.map(latest_view => Times {
      earlier_start: counts.window_start(:earlier),
      recent_start: counts.window_start(:recent),
      latest_view,
    }),
    counters_in_use: counts.counters_in_use(),
    skipped: @tally.skipped,
  }
}
