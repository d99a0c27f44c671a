// Places in a chart, when each count is only known to be within a range.
import ./summary { Range }

// The best and the worst place that a question could have. Questions that tie share a place.
// There's no worst if questions that aren't listed could be ahead of it.
pub data Rank { best: Int, worst: Int? }

// Whether this rank is honest about `counts[at]`, given the true counts of the listed questions and
// the most that any other could have.
pub spec fn Rank.allows(self, counts: [Int], at: Int, unlisted_ceiling: Int) -> Bool {
  own = counts.get(at) else return false
  place = 1 + counts.count(count => count > own)
  @best <= place and if @worst is some(worst) { place <= worst and unlisted_ceiling <= own }
}

// A question is at best behind those that surely beat it, and at worst behind all that might.
pub spec fn Rank.fits(self, range: Range, ranges: [Range], unlisted_ceiling: Int) -> Bool {
  // A range that isn't exact reaches above its own low end, but a question isn't its own rival.
  rivals = ranges.count(other => other.high > range.low) - Int(range.low != range.high)
  @best == 1 + ranges.count(other => other.low > range.high) and match @worst {
    some(worst) => unlisted_ceiling <= range.low and worst == 1 + rivals
    none => unlisted_ceiling > range.low
  }
}

pub fn of(ranges: [Range], unlisted_ceiling: Int) -> List<Rank> {
  claim result.size == ranges.size
  claim every at, rank in result { rank.fits(ranges[at], ranges, unlisted_ceiling) }

  lows = ranges.map(range => range.low).sorted()
  highs = ranges.map(range => range.high).sorted()
  ranges.map(range => {
    rivals = count_above(highs, range.low) - Int(not range.is_exact())
    Rank {
      best: 1 + count_above(lows, range.high),
      worst: if unlisted_ceiling <= range.low { 1 + rivals } else { none },
    }
  })
}

fn count_above(ascending: [Int], limit: Int) -> Int {
  proved require ascending.is_sorted()
  claim result == ascending.count(value => value > limit)

  ascending.size - ascending.partition_point(value => value <= limit)
}

// Wherever the true counts are within their ranges, no rank misleads.
pub proof fn ranks_allow_the_truth(
  ranges: [Range],
  unlisted_ceiling: Int,
  ranks: [Rank],
  counts: [Int],
) {
  require ranks.size == ranges.size and counts.size == ranges.size
  require every at, range in ranges {
    range.includes(counts[at]) and ranks[at].fits(range, ranges, unlisted_ceiling)
  }

  claim every at, rank in ranks { rank.allows(counts, at, unlisted_ceiling) } by {
    busier_counts_are_bounded(ranges, counts, ranges[at], counts[at], at)
  }
}

// A range that overlaps no other, and that no unlisted question can beat, has a certain rank.
pub proof fn apart_is_certain(ranges: [Range], unlisted_ceiling: Int, rank: Rank, at: Int) {
  require 0 <= at < ranges.size and rank.fits(ranges[at], ranges, unlisted_ceiling)
  require every range in ranges { range.low <= range.high }
  claim if unlisted_ceiling <= ranges[at].low and is_apart(ranges, ranges[at], at) {
    rank.worst == rank.best
  }
}

pub spec fn is_apart(ranges: [Range], own: Range, own_at: Int) -> Bool {
  every at, other in ranges {
    at == own_at or other.high <= own.low or other.low > own.high
  }
}

proof fn busier_counts_are_bounded(
  ranges: [Range],
  counts: [Int],
  own_range: Range,
  own: Int,
  own_at: Int,
) {
  require counts.size == ranges.size and own_range.includes(own)
  require every at, range in ranges { range.includes(counts[at]) }
  require 0 <= own_at
    and if own_at < ranges.size { ranges[own_at] == own_range and counts[own_at] == own }
  claim ranges.count(other => other.low > own_range.high) <= counts.count(count => count > own)
  claim counts.count(count => count > own)
      + Int(own_at < ranges.size and own_range.low != own_range.high)
    <= ranges.count(other => other.high > own_range.low)

  if not ranges.is_empty() {
    last = ranges.size - 1
    busier_counts_are_bounded(ranges[..last], counts[..last], own_range, own, own_at)
  }
}
