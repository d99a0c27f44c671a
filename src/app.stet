// The state of the interface: the snapshot on show, the order of its rows, and the selection.
import ./chart { Row }
import ./feed { Feed, Snapshot }

pub type App {
  pub readonly feed: Feed,
  pub readonly snapshot: Snapshot = Snapshot {},
  // Why the file couldn't be read at the last try.
  pub readonly problem: Text? = none,
  pub selected: Size = 0,
  // The rows on show, as positions in the snapshot's chart.
  listing: List<Size> = [],
}

pub fn App.new(take feed: Feed) -> App { App { feed } }

pub fn App.row_count(self) -> Size { @listing.size }

pub fn App.row(self, at: Size) -> read Row? { @snapshot.chart.rows[try @listing.get(at)] }

pub fn App.refresh(edit self, now: Moment) {
  snapshot = @feed.poll(now) catch e {
    @problem = "{e}"
    return
  }

  @problem = none
  if take snapshot is some(new) { @show(new) }
}

// Rows change places all the time, so the selection goes with its question. On the top row it
// stays, or it would drag the leaders off the screen of someone who's only watching.
fn App.show(edit self, take snapshot: Snapshot) {
  followed: Text? = if @selected > 0 { @row(@selected)?.question } else { none }
  @snapshot = snapshot
  @listing = arrange(@snapshot.chart.rows)
  @selected = @listing.find_where(at => @snapshot.chart.rows[at].question == followed)
    else min(@selected, max(@listing.size - 1, 0))
}

fn arrange(rows: [Row]) -> List<Size> {
  var listing = List<Size>.filled_by(rows.size, at => at)
  listing.sort_by(at => (-rows[at].recent.low, -rows[at].recent.high, rows[at].question[..]))
  listing
}
