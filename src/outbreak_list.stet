// The outbreaks that are remembered, and which of them get room.
import ./board { Board, MinGain }
import ./merged { Merged }
import ./outbreak { Check, Outbreak }

const max_outbreaks = 100

pub type OutbreakList {
  // Open ones come first, then the newest, and then they're by question.
  pub readonly listed: List<Outbreak> = [],
  // Whether any has been pushed out, or has found no room.
  pub readonly has_left_out: Bool = false,
  // The time of the latest check at which a gap kept any from beginning.
  pub readonly last_gap_check: Moment? = none,
  // How many checks there have been. The claims and tests use it to say that none is repeated or
  // skipped.
  pub readonly check_count: Size = 0,
}
  claim @listed.size <= 100

// Whether this is what one check of `board` makes of `was`. Each outbreak has had that check or
// begins at it. None is lost unless it's old or has fallen below its bar, and the list then says
// so.
pub spec fn OutbreakList.follows(self, was: OutbreakList, board: Board) -> Bool {
  is_in_gap = board.has_history() and board.has_gap()
  @check_count == was.check_count + 1
    and @last_gap_check == (if is_in_gap { board.end() } else { was.last_gap_check })
    and (every entry in @listed {
      identical(entry.boards, [board]) or any before in was.listed { entry.follows(before, board) }
    })
    and (every before in was.listed {
      (any entry in @listed { entry.follows(before, board) })
        or (@has_left_out
          and (not before.is_young(board)
            or board.true_count(before.question, :recent) < before.bar))
    })
}

pub fn OutbreakList.new() -> OutbreakList { OutbreakList {} }

// Whether a question would break out even if both windows' doubts went against it.
spec fn stands_out(question: Text, board: Board, min_gain: Int) -> Bool {
  earlier = board.true_count(question, :earlier) + board.most_doubt(:earlier)
  board.can_judge_trends()
    and board.true_count(question, :recent) - board.most_doubt(:recent)
      >= max(2 * earlier, earlier + min_gain)
}

// Whether it's full, has none that's over or old, and says that some are left out.
spec fn OutbreakList.has_no_room(self, board: Board) -> Bool {
  @has_left_out and @listed.size == 100 and every entry in @listed { entry.is_young(board) }
}

// Checks the windows as they stand. This takes time for each counter and each slice.
pub fn OutbreakList.check(edit self, board: Board, min_gain: MinGain) {
  proved require board.settings.outbreak_gain == min_gain
  claim @follows(old self, board)

  // A question that stands out gets a new outbreak, unless it has a young one or there's no room.
  claim every question: Text {
    if stands_out(question, board, min_gain) {
      @has_no_room(board)
        or (any entry in old @listed { entry.question == question and entry.is_young(board) })
        or any entry in @listed { entry.question == question and entry.begins_at(board) }
    }
  }

  @check_count += 1
  coverage = board.coverage()
  if coverage is :gap { @last_gap_check = board.end() }
  can_begin = coverage is :whole
  if not can_begin and not @listed.any(entry => entry.is_open()) { return }

  // These are found first, since a young outbreak that ends now still holds its question back.
  check = Check.of(board)
  begun: List<Outbreak> = if can_begin {
    @begun_at(check, board.merge(:earlier), min_gain)
  } else {
    []
  }

  @settle(check)
  @admit(begun, check)
}

fn OutbreakList.settle(edit self, check: Check) {
  claim @has_left_out == old @has_left_out and @check_count == old @check_count
  claim every entry in @listed {
    any before in old @listed { entry.follows(before, check.board) }
  }

  claim every before in old @listed {
    any entry in @listed { entry.follows(before, check.board) }
  }

  for edit entry in @listed { entry.update(check) }
  @sort()
}

fn OutbreakList.admit(edit self, begun: [Outbreak], check: Check) {
  proved require every new in begun { new.is_young(check.board) }
  claim @has_admitted(old self, begun, check.board)

  for at, new in begun {
    invariant @has_admitted(old self, begun[..at], check.board)

    if not @add(new, check) { break }
  }

  @sort()
}

spec fn OutbreakList.has_admitted(
  self,
  was: OutbreakList,
  begun: [Outbreak],
  board: Board,
) -> Bool {
  @check_count == was.check_count
    and (@has_left_out or not was.has_left_out)
    and (every entry in @listed { is_among(entry, was.listed) or is_among(entry, begun) })
    and (every entry in was.listed {
      is_among(entry, @listed) or (@has_left_out and not entry.is_young(board))
    })
    and every new in begun { is_among(new, @listed) or @has_no_room(board) }
}

spec fn is_among(entry: Outbreak, entries: [Outbreak]) -> Bool {
  any other in entries { identical(other, entry) }
}

// The outbreaks that begin at a check. The biggest gain comes first, with ties by question.
fn OutbreakList.begun_at(self, check: Check, earlier: Merged, min_gain: MinGain) -> List<Outbreak> {
  spec board = check.board
  proved require board.can_judge_trends() and board.settings.outbreak_gain == min_gain
  proved require earlier.ceiling <= board.most_doubt(:earlier)
  proved require every question: Text {
    earlier.brackets(question, board.true_count(question, :earlier))
  }

  claim every new in result { new.begins_at(board) }
  claim every question: Text {
    if stands_out(question, board, min_gain) {
      (any entry in @listed { entry.question == question and entry.is_young(board) })
        or any new in result { new.question == question }
    }
  }

  questions = check.recent.questions()
  var begun = List<Outbreak>()
  for at, question in questions {
    invariant every done in questions[..at] {
      if stands_out(done, board, min_gain) {
        (any entry in @listed { entry.question == done and entry.is_young(board) })
          or any new in begun { new.question == done }
      }
    }

    new = Outbreak.begin(question, check, earlier, min_gain) else continue
    if not @holds_back(question, check) { begun.push(new) }
  }

  prove every question: Text {
    if stands_out(question, board, min_gain) { questions.has(question) }
  }

  begun.sort_by(new => (new.before.high - new.peak.low, new.question[..]))
  begun
}

fn OutbreakList.holds_back(self, question: Str, check: Check) -> Bool {
  @listed.any(entry => entry.question == question and not entry.is_over_or_old(check))
}

// Returns false if there's no room. A new outbreak is too young to be pushed out, so its place in
// the list doesn't matter until `admit` sorts it.
fn OutbreakList.add(edit self, take new: Outbreak, check: Check) -> Bool {
  claim @has_admitted(old self, [new], check.board)
  claim if result { is_among(new, @listed) } else { @has_no_room(check.board) }

  if @listed.size == max_outbreaks {
    @has_left_out = true
    at = @first_to_go(check) else return false
    _ = @listed.remove(at)
  }

  @listed.push(new)
  true
}

// Of those that are over or old, the one that began first. On a tie, it's the one listed last.
fn OutbreakList.first_to_go(self, check: Check) -> Size? {
  claim (result is none) == every entry in @listed { entry.is_young(check.board) }
  claim if result is some(at) { at < @listed.size and not @listed[at].is_young(check.board) }

  var first = try @listed.find_where(entry => entry.is_over_or_old(check))
  for at in first + 1..@listed.size {
    // This one is listed later, so it wins a tie.
    goes_sooner = @listed[at].began <= @listed[first].began
    if goes_sooner and @listed[at].is_over_or_old(check) { first = at }
  }

  first
}

fn OutbreakList.sort(edit self) {
  claim @has_left_out == old @has_left_out and @check_count == old @check_count
  claim @listed.size == old @listed.size
  claim every entry in @listed { is_among(entry, old @listed) }
  claim every entry in old @listed { is_among(entry, @listed) }

  @listed.sort_by(entry => (not entry.is_open(), -entry.began.micros(), entry.question[..]))
}
