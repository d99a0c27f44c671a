// What the board can say for sure at one moment: each question's counts, its rank and its trend.
import ./board { Board, Coverage }
import ./ranks { Rank }
import ./summary { Range }

pub type Trend =
  // The recent count is higher by at least this much.
  | rising(Int)
  | not_rising
  | too_close
  // The file began after the earlier window did, so the earlier count could be anything.
  | too_early
  // The file has no views for part of the earlier window, so the earlier count may be too low.
  | gap

pub data Row {
  question: Text,
  is_pinned: Bool,
  recent: Range,
  earlier: Range,
  trend: Trend,
  rank: Rank,
}

pub data Chart {
  // There's one for each question that has a counter in the recent window.
  rows: List<Row> = [],
  // The most recent views that a question with no row can have had.
  unlisted_ceiling: Int = 0,
  coverage: Coverage = :too_early,
}

pub fn trend_of(recent: Range, earlier: Range, coverage: Coverage) -> Trend {
  claim (result is :rising(_)) == (coverage is :whole and recent.low > earlier.high)

  match coverage {
    :too_early => :too_early
    :gap => :gap
    :whole if recent.low > earlier.high => :rising(recent.low - earlier.high)
    :whole if recent.high <= earlier.low => :not_rising
    :whole => :too_close
  }
}

pub spec fn is_truthful(row: Row, board: Board) -> Bool {
  recent = board.true_count(row.question, :recent)
  earlier = board.true_count(row.question, :earlier)
  row.recent.includes(recent) and row.earlier.includes(earlier) and match row.trend {
    :rising(gain) => row.recent.low > row.earlier.high and recent - earlier >= gain >= 1
    :not_rising => recent <= earlier
    :too_close | :too_early | :gap => true
  }
}

// The trend says all that the row's ranges allow.
pub spec fn is_decisive(row: Row, board: Board) -> Bool {
  gain = row.recent.low - row.earlier.high
  match row.trend {
    :too_early => not board.has_history()
    :gap => board.has_history() and board.has_gap()
    :rising(least) => board.can_judge_trends() and least == gain
    :not_rising => board.can_judge_trends() and row.recent.high <= row.earlier.low
    :too_close => board.can_judge_trends() and gain <= 0 and row.recent.high > row.earlier.low
  }
}

pub spec fn is_narrow(row: Row, board: Board) -> Bool {
  row.recent.low >= 0
    and row.recent.high - row.recent.low <= board.most_doubt(:recent)
    and row.earlier.low >= 0
    and row.earlier.high - row.earlier.low <= board.most_doubt(:earlier)
}

// Whether a question's recent count is twice the doubt away from zero, and from every other's.
pub spec fn stands_clear(question: Text, board: Board) -> Bool {
  own = board.true_count(question, :recent)
  margin = 2 * board.most_doubt(:recent)
  own >= margin and every other: Text {
    other == question
      or board.true_count(other, :recent) <= own - margin
      or board.true_count(other, :recent) > own + margin
  }
}

pub fn Chart.of(board: Board) -> Chart {
  claim every row in result.rows { is_truthful(row, board) }
  claim every question: Text {
    result.rows.any(row => row.question == question)
      or board.true_count(question, :recent) <= result.unlisted_ceiling
  }

  // No range is wider, and no question without a row is said to be busier, than the counters force.
  claim every row in result.rows { is_narrow(row, board) }
  claim 0 <= result.unlisted_ceiling <= board.most_doubt(:recent)

  claim every row in result.rows { is_decisive(row, board) }
  claim result.coverage == board.coverage()

  // Time for which the file has no views is never taken for a quiet spell to rise from.
  claim if result.rows.any(row => row.trend is :rising(_)) {
    every slice in board.first_slice_of(:earlier)..board.first_slice_of(:recent) {
      any view in board.views { view.slice == slice }
    }
  }

  // A question that gained more than the doubt of both windows is never missed.
  claim every question: Text {
    if board.can_judge_trends()
        and board.true_count(question, :recent) - board.true_count(question, :earlier)
          > board.most_doubt(:recent) + board.most_doubt(:earlier) {
      any row in result.rows { row.question == question and row.trend is :rising(_) }
    }
  }

  // Every pin is listed, and a row that's marked as pinned is exact.
  claim every pin in board.pins {
    result.rows.any(row => row.question == pin and row.is_pinned)
  }

  claim every row in result.rows { row.is_pinned == board.pins.has(row.question) }
  claim every row in result.rows {
    if row.is_pinned {
      row.recent.low == row.recent.high and row.earlier.low == row.earlier.high
    }
  }

  // No question is listed twice, and each one's true place is within its rank.
  claim every i in 0..result.rows.size {
    every j in 0..i { result.rows[i].question != result.rows[j].question }
  }

  claim every at, row in result.rows {
    row.rank.allows(true_counts(board, result.rows), at, result.unlisted_ceiling)
  }

  // A rank allows no more places than the ranges do, so it's certain for a question that stands
  // clear.
  claim every row in result.rows {
    row.rank.fits(row.recent, result.rows.map(other => other.recent), result.unlisted_ceiling)
  }

  claim every row in result.rows {
    if stands_clear(row.question, board) { row.rank.worst == row.rank.best }
  }

  (recent_window, earlier_window) = (board.merge(:recent), board.merge(:earlier))
  questions = recent_window.questions()
  ranges = questions.map(question => recent_window.range(question))
  unlisted_ceiling = recent_window.ceiling
  spec counts = questions.map(question => board.true_count(question, :recent))
  places = ranks.of(ranges, unlisted_ceiling)
  proof ranks.ranks_allow_the_truth(ranges, unlisted_ceiling, places, counts)

  coverage = board.coverage()
  rows = List.filled_by(questions.size, at => {
    earlier = earlier_window.range(questions[at])
    Row {
      question: questions[at],
      is_pinned: board.pins.has(questions[at]),
      recent: ranges[at],
      earlier,
      trend: trend_of(ranges[at], earlier, coverage),
      rank: places[at],
    }
  })

  prove true_counts(board, rows) == counts
  prove rows.map(row => row.recent) == ranges
  prove every at, row in rows {
    if stands_clear(row.question, board) { row.rank.worst == row.rank.best }
  } by {
    prove every other_at, other in ranges {
      other_at == at
        or other.high <= ranges[at].low
        or other.low > ranges[at].high
        or not stands_clear(row.question, board)
    }

    ranks.apart_is_certain(ranges, unlisted_ceiling, places[at], at)
  }

  Chart { rows, unlisted_ceiling, coverage }
}

pub spec fn true_counts(board: Board, rows: [Row]) -> [Int] {
  rows.map(row => board.true_count(row.question, :recent))
}
