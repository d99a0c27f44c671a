// The outbreaks that are remembered, and which of them get room.
import ./board { Board, MinGain }
import ./outbreak { Check, Outbreak }

const max_outbreaks = 100

pub type OutbreakList {
  // Open ones come first, then the newest, and then they're by question.
  pub readonly listed: List<Outbreak> = [],
  // Whether any has been pushed out, or has found no room.
  pub readonly has_left_out: Bool = false,
  pub readonly check_count: Size = 0,
}

pub fn OutbreakList.new() -> OutbreakList { OutbreakList {} }

// Checks the windows as they stand. This takes time for each counter and each slice.
pub fn OutbreakList.check(edit self, board: Board, min_gain: MinGain) {
  @check_count += 1
  can_begin = board.coverage() is :whole
  if not can_begin and not @listed.any(entry => entry.is_open()) { return }

  // These are found first, since an outbreak that ends now still holds its question back.
  check = Check.of(board)
  begun: List<Outbreak> = if can_begin { @begun_at(check, board, min_gain) } else { [] }

  for edit entry in @listed { entry.update(check) }
  @sort()
  for new in take begun { @add(new) }
  @sort()
}

// The biggest gain comes first, with ties by question.
fn OutbreakList.begun_at(self, check: Check, board: Board, min_gain: MinGain) -> List<Outbreak> {
  earlier = board.merge(:earlier)
  var begun = check.recent.questions()
    .filter_map(question => Outbreak.begin(question, check, earlier, min_gain))
  begun.retain(new => not @has_open(new.question))
  begun.sort_by(new => (new.before.high - new.peak.low, new.question[..]))
  begun
}

fn OutbreakList.has_open(self, question: Str) -> Bool {
  @listed.any(entry => entry.is_open() and entry.question == question)
}

// It goes in front, so that those that are over stay last.
fn OutbreakList.add(edit self, take new: Outbreak) {
  if @listed.size == max_outbreaks {
    @has_left_out = true
    if @listed[max_outbreaks - 1].is_open() { return }
    _ = @listed.pop()
  }

  @listed.insert(0, new)
}

fn OutbreakList.sort(edit self) {
  @listed.sort_by(entry => (not entry.is_open(), -entry.began.micros(), entry.question[..]))
}
