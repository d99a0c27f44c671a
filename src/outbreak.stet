// One outbreak of a question, from the check at which it begins to the one at which it's over.
import ./board { Board, MinGain, Settings }
import ./merged { Merged }
import ./summary { Range }

pub type State = going_on | unclear | over(Moment)

// What the board knows of its recent window, just before a view moves it on.
pub type Check {
  pub readonly time: Moment,
  pub readonly recent: Merged,
  has_empty_slice: Bool,
  settings: Settings,
  // It exists only in proofs, where it defines the true counts.
  pub readonly board: ProofOnly<Board>,
}
  claim every question: Text {
    @recent.brackets(question, @board.true_count(question, :recent))
  }
  claim @has_empty_slice == @board.has_recent_gap() and @time == @board.end()
  claim @settings == @board.settings and @recent.ceiling <= @board.most_doubt(:recent)

pub fn Check.of(board: Board) -> Check {
  claim identical(result.board, board) and result.recent.ceiling <= board.most_doubt(:recent)

  Check {
    time: board.end(),
    recent: board.merge(:recent),
    has_empty_slice: board.has_empty_slice(:recent),
    settings: board.settings,
    board: proof_only(board),
  }
}

pub type Outbreak {
  pub readonly question: Text,
  pub readonly began: Moment,
  // Its earlier range when it began.
  pub readonly before: Range,
  // It's going on while its recent count surely reaches this.
  pub readonly bar: Int,
  // From the highest low end to the highest high end of its recent ranges.
  pub readonly peak: Range,
  pub readonly state: State = :going_on,
  // The board at each of its checks. They exist only in proofs, where they define the true counts.
  pub readonly boards: ProofOnly<List<Board>>,
}
  // It truly doubled and gained enough, against an earlier window that the views cover.
  claim @boards.first() is some(first) and truly_breaks_out(@question, first)
  claim @boards.first() is some(first)
    and @before.includes(first.true_count(@question, :earlier))
    and first.settings.outbreak_gain is some(min_gain)
    and @bar == max(2 * @before.high, @before.high + min_gain)

  // The peak holds the highest true count.
  claim every board in @boards { board.true_count(@question, :recent) <= @peak.high }
  claim any board in @boards { board.true_count(@question, :recent) >= @peak.low }

  claim @boards.last() is some(last) and match @state {
    :going_on => last.true_count(@question, :recent) >= @bar
    :unclear => true
    :over(_) => last.true_count(@question, :recent) < @bar and not last.has_recent_gap()
  }

spec fn truly_breaks_out(question: Text, board: Board) -> Bool {
  (recent, earlier) = (board.true_count(question, :recent), board.true_count(question, :earlier))
  board.can_judge_trends()
    and recent >= 2 * earlier
    and board.settings.outbreak_gain is some(min_gain)
    and recent >= earlier + min_gain
}

// Whether this is what a check of `board` makes of `was`.
pub spec fn Outbreak.follows(self, was: Outbreak, board: Board) -> Bool {
  if was.state is :over(_) { return identical(self, was) }
  @question == was.question
    and @began == was.began
    and @before == was.before
    and @bar == was.bar
    and identical(@boards, was.boards + [board])
}

pub spec fn Outbreak.begins_at(self, board: Board) -> Bool {
  @state is :going_on and @began == board.end() and identical(@boards, [board])
}

// Whether it's neither over nor old at a check of `board`. It's old two windows after it began.
// Until then it keeps its place in the list, and its question can't break out again.
pub spec fn Outbreak.is_young(self, board: Board) -> Bool {
  window = board.settings.slices_per_window * board.settings.slice_length.micros()
  @state is not :over(_) and board.end().micros() - @began.micros() < 2 * window
}

// Whether a question has surely doubled, and gained enough. The bar itself could overflow here.
pub fn breaks_out(recent: Range, earlier: Range, min_gain: MinGain) -> Bool {
  recent.low - earlier.high >= max(earlier.high, min_gain)
}

// Returns none if the question doesn't break out.
pub fn Outbreak.begin(
  question: Str,
  check: Check,
  earlier: Merged,
  min_gain: MinGain,
) -> Outbreak? {
  proved require check.board.can_judge_trends() and check.board.settings.outbreak_gain == min_gain
  proved require earlier.brackets(question, check.board.true_count(question, :earlier))
  claim (result is not none)
    == (check.recent.low(question)
      >= max(2 * earlier.high(question), earlier.high(question) + min_gain))
  claim if result is some(new) { new.question == question and new.begins_at(check.board) }

  (peak, before) = (check.recent.range(question), earlier.range(question))
  if not breaks_out(peak, before, min_gain) { return none }
  bar = before.high + max(before.high, min_gain)
  Outbreak { question, began: check.time, before, bar, peak, boards: proof_only([check.board]) }
}

pub fn Outbreak.is_open(self) -> Bool { @state is not :over(_) }

pub fn Outbreak.is_over_or_old(self, check: Check) -> Bool {
  claim result == not @is_young(check.board)

  slices_since = (check.time - @began) / check.settings.slice_length
  not @is_open() or slices_since >= check.settings.slice_count()
}

// Settles the state at a later check, unless it's over.
pub fn Outbreak.update(edit self, check: Check) {
  claim @follows(old self, check.board)

  if not @is_open() { return }
  recent = check.recent.range(@question)
  @peak = Range { low: max(@peak.low, recent.low), high: max(@peak.high, recent.high) }
  @state = if recent.low >= @bar {
    :going_on
  } else if recent.high < @bar and not check.has_empty_slice {
    :over(check.time)
  } else {
    :unclear
  }

  @boards = proof_only(@boards + [check.board])
}
