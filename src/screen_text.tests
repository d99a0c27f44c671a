// Reads the text on the screen back into numbers, for tests. It uses nothing of the program's.
import time

pub data Ends { low: Int, high: Int }

// `earlier` is none where the screen has "?".
pub data ShownRow {
  is_pinned: Bool,
  rank: Ends,
  question: Text,
  recent: Ends,
  earlier: Ends?,
  trend: Text,
}

pub const no_worst_rank = Int.max_value()

pub fn Ends.holds(self, truth: Int) -> Bool { @low <= truth <= @high }

pub fn number(cell: Str) -> Int {
  cell.replace(",", "").to_int() else panic("{cell} isn't a number")
}

// Reads "5", "3–1,200" or "4+".
fn ends_of(cell: Str) -> Ends {
  if cell.strip_suffix("+") is some(best) { return Ends { low: number(best), high: no_worst_rank } }
  (low, high) = cell.cut_text("–")
  Ends { low: number(low), high: number(high else low) }
}

// Every line from the table's header to the next blank one has to be a row.
pub fn rows(lines: [Text]) -> List<ShownRow> {
  header = lines.find("Rank Question Recent Earlier Trend") else return []
  below = lines[header + 1..]
  below[..below.find("") else panic("the table fills the screen")].map(line => {
    cells = line.trim_prefix("◆").words().list()
    [rank, question, recent, earlier, _, ..] = cells else panic("{line} isn't a row")
    ShownRow {
      is_pinned: line.starts_with("◆"),
      rank: ends_of(rank),
      question,
      recent: ends_of(recent),
      earlier: if earlier == "?" { none } else { ends_of(earlier) },
      trend: cells[4..].join(" "),
    }
  })
}

// The lines from the outbreak list's header to the next blank one.
pub fn outbreak_rows(lines: [Text]) -> List<Text> {
  header = lines.find_where(line => line.ends_with("Peak State")) else return []
  below = lines[header + 1..]
  below[..below.find("") else panic("the table fills the screen")]
}

// The most views that a question with no counter is said to have. Silence means that it has none.
pub fn unlisted_ceiling(lines: [Text]) -> Int {
  rest = lines.filter_map(line => line.strip_prefix("A question with no counter had at most "))
  number((rest.first() else return 0).cut(' ').0)
}

// The panel's title and its sentences, without its border and its history.
pub fn panel(lines: [Text]) -> List<Text> {
  lines
    .filter(line => line.starts_with("╭") or line.starts_with("│"))
    .map(line => line.words().filter(word => word.is_ascii()).join(" "))
    .filter(text => not text.is_empty())
}

// The lines of the panel that aren't its history or its sentences: its title, and any above them.
// `frame` has to be wide enough for the sentences to fit beside the four lines of the history.
pub fn panel_question(frame: Str) -> List<Text> {
  lines = frame.lines().filter(line => line.starts_with("╭") or line.starts_with("│"))
  lines[..lines.size - 4]
    .map(line => line.trim_prefix("╭").trim_prefix("│").trim_suffix("╮").trim_suffix("│"))
    .map(line => copy line.replace("─", "").trim())
    .filter(line => not line.is_empty())
}

// Reads "2027-01-05 12:00:00", or else takes "12:00:00" for the last such time up to `latest`.
fn moment_of(shown: Str, latest: Moment) -> Moment {
  if time.parse("{shown.replace(" ", "T")}Z") is some(dated) { return dated }
  same_day = time.parse("{time.date(latest)}T{shown}Z") else panic("{shown} isn't a time")
  if same_day <= latest { same_day } else { same_day - 24h }
}

fn between(lines: [Text], before: Str, after: Str) -> Text {
  rest = lines.join(" ").cut_text(before).1 else panic("the screen doesn't say {before}")
  rest.cut_text(after).0
}

// The start and the end of the heading's earlier window, and then those of its recent one.
pub fn window_ends(lines: [Text]) -> List<Moment> {
  spans = [between(lines, "earlier ", ","), between(lines, "Recent ", ",")]
  ends = spans.flat_map(span => span.split_text("–").map(end => "{end}"))
  end_of_day = time.parse("{between(lines, "UTC ", " ")}T23:59:59Z")
  latest = moment_of(ends[3], end_of_day else Moment.epoch())
  ends.map(end => moment_of(end, latest))
}

pub fn replaced_at(lines: [Text], now: Moment) -> Moment {
  moment_of(between(lines, "replaced at ", " UTC"), now)
}
