// The state of the interface: the snapshot on show, which list is on screen, and the selection.
// The modules that draw get all their facts from here.
import ./board { Settings }
import ./chart { Row }
import ./feed { Feed, Snapshot }
import ./outbreak { Outbreak }
import ./summary { Range }
import ./words { Notation }

// `rising` lists only the rising questions, by how much they've surely gained.
type Order = busiest | rising

// The list that's on screen. Behind the outbreaks, the questions keep their order and selection.
type Page = questions(Order) | outbreaks(Order)

fn Page.order(self) -> Order {
  match self {
    :questions(order) | :outbreaks(order) => order
  }
}

table page_after_o(page: Page) -> Page {
  :questions(order) => :outbreaks(order)
  :outbreaks(order) => :questions(order)
}

table page_after_r(page: Page) -> Page {
  :questions(:rising) => :questions(:busiest)
  else                => :questions(:rising)
}

pub type App {
  feed: Feed,
  pub readonly notation: Notation,
  pub readonly snapshot: Snapshot = Snapshot {},
  // The highest recent count that any row could have, which sets the scale of the bars.
  pub readonly highest_count: Int = 0,
  // Why the file couldn't be read at the last try.
  pub readonly problem: Text? = none,
  page: Page = :questions(:busiest),
  pub is_refusing_pin: Bool = false,
  pub selected: Size = 0,
  // The rows on show, as positions in the snapshot's chart.
  listing: List<Size> = [],
  pub selected_outbreak: Size = 0,
  // When the newest outbreak that has been on screen began.
  seen_to: Moment? = none,
}
  // Each row is listed once, unless the user has asked for only the rising ones.
  claim lists_each_once(@listing, @snapshot.chart.rows, @page.order())

spec fn lists_each_once(listing: [Size], rows: [Row], order: Order) -> Bool {
  (every at in listing { at < rows.size })
    and (every j in 0..listing.size {
      every i in 0..j { listing[i] != listing[j] }
    })
    and every at, row in rows {
      listing.has(at) == (order is :busiest or row.is_pinned or row.trend is :rising(_))
    }
}

pub fn App.new(take feed: Feed, notation: Notation = :full) -> App { App { feed, notation } }

pub fn App.settings(self) -> Settings { @feed.tally.board.settings }

// How much of a backlog or a recount has been read, or none if the snapshot is up to date.
pub fn App.percent_read(self) -> Int? { @feed.percent_read() }

// When the counts last started again, because the file was replaced.
pub fn App.restarted(self) -> Moment? { @feed.restarted }

pub fn App.latest_view(self) -> Moment? { @snapshot.times?.latest_view }

pub fn App.history(self, question: Str) -> List<Range>? { @feed.history(question) }

pub fn App.is_showing_rising(self) -> Bool { @page is :questions(:rising) }

pub fn App.is_showing_outbreaks(self) -> Bool { @page is :outbreaks(_) }

pub fn App.is_list_empty(self) -> Bool {
  if @is_showing_outbreaks() { @outbreaks().is_empty() } else { @listing.is_empty() }
}

pub fn App.row_count(self) -> Size { @listing.size }

pub fn App.row(self, at: Size) -> read Row? { @snapshot.chart.rows[try @listing.get(at)] }

// The rows on show in `from..to`, or as many of those as there are.
pub fn App.rows(self, from: Size, to: Size) -> List<Row> {
  @listing.first_items(to)[from..].map(at => @snapshot.chart.rows[at])
}

// Whether the user has asked for outbreaks.
pub fn App.has_outbreak_list(self) -> Bool { @settings().outbreak_gain is not none }

pub fn App.outbreaks(self) -> [Outbreak] { @feed.tally.outbreaks.listed }

pub fn App.has_left_out_outbreaks(self) -> Bool { @feed.tally.outbreaks.has_left_out }

pub fn App.last_gap_check(self) -> Moment? { @feed.tally.outbreaks.last_gap_check }

pub fn App.new_outbreak_count(self) -> Size {
  seen_to = @seen_to else return @outbreaks().size
  @outbreaks().count(entry => entry.began > seen_to)
}

pub fn App.selected_question(self) -> Text? {
  if @is_showing_outbreaks() {
    @outbreaks().get(@selected_outbreak)?.question
  } else {
    @row(@selected)?.question
  }
}

pub fn App.is_pinned(self, question: Str) -> Bool { @feed.tally.board.pins.has(question) }

pub fn App.refresh(edit self, now: Moment) {
  was = copy @outbreaks().get(@selected_outbreak)
  @poll(now)
  @selected_outbreak = follow(@selected_outbreak, @outbreaks(), entry => {
    entry.began == was?.began and entry.question == was?.question
  })

  @update_seen()
}

// A list that has been emptied starts afresh, since a new file's times may be earlier.
fn App.update_seen(edit self) {
  if @is_showing_outbreaks() or @outbreaks().is_empty() {
    @seen_to = @outbreaks().map(entry => entry.began).max()
  }
}

fn App.poll(edit self, now: Moment) {
  snapshot = @feed.poll(now) catch e {
    @problem = "{e}"
    return
  }

  @problem = none
  if take snapshot is some(new) { @show(new) }
}

pub fn App.toggle_pin(edit self, now: Moment) {
  question = @selected_question() else return
  @is_refusing_pin = not @feed.toggle_pin(question)
  @refresh(now)
}

pub fn App.toggle_outbreaks(edit self) {
  @page = page_after_o(@page)
  @selected_outbreak = 0
  @update_seen()
}

pub fn App.switch_order(edit self) {
  @page = page_after_r(@page)
  @listing = arrange(@snapshot.chart.rows, @page.order())
  @selected = 0
}

fn App.show(edit self, take snapshot: Snapshot) {
  was: Text? = @row(@selected)?.question
  @snapshot = snapshot
  @highest_count = @snapshot.chart.rows.map(row => row.recent.high).max() else 0
  @listing = arrange(@snapshot.chart.rows, @page.order())
  @selected = follow(@selected, @listing, at => @snapshot.chart.rows[at].question == was)
}

// Where the selection goes once a list has changed. Rows change places all the time, so it follows
// its row, if that's still there. On the top row it stays, or it would drag the leaders off the
// screen of someone who's only watching.
fn follow<T>(selected: Size, rows: [T], was_selected: fn(T) -> Bool) -> Size {
  if selected == 0 { return 0 }
  rows.find_where(was_selected) else min(selected, max(rows.size - 1, 0))
}

// Pinned questions are always listed, and come first.
fn arrange(rows: [Row], order: Order) -> List<Size> {
  claim lists_each_once(result, rows, order)

  var listing = List<Size>.filled_by(rows.size, at => at)
  if order is :rising {
    listing.retain(at => rows[at].is_pinned or rows[at].trend is :rising(_))
  }

  listing.sort_by(at => {
    row = rows[at]
    gain = if order is :rising and row.trend is :rising(least) { least } else { 0 }
    (not row.is_pinned, -gain, -row.recent.low, -row.recent.high, row.question[..])
  })

  listing
}
