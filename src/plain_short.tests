// A model of `--short` for tests, which lists every way to write a count, up to 999B. It's written
// from the rules' words, and uses nothing of the program's.
import ./screen_text

pub data Form { count: Int, text: Text }

// From the lowest count to the highest.
pub const forms: List<Form> = list_forms()

fn list_forms() -> List<Form> {
  var listed = List.filled_by(1000, count => Form { count, text: "{count}" })
  for (unit, letter) in [(1000, "k"), (1_000_000, "M"), (1_000_000_000, "B")] {
    for whole in 1..1000 {
      listed.push(Form { count: whole * unit, text: "{whole}{letter}" })
      if whole >= 10 { continue }
      for tenths in 1..10 {
        listed.push(Form {
          count: whole * unit + tenths * unit / 10,
          text: "{whole}.{tenths}{letter}",
        })
      }
    }
  }

  listed
}

fn highest_up_to(digits: Str) -> Text {
  count = screen_text.number(digits)
  forms[forms.partition_point(form => form.count <= count) - 1].text
}

fn lowest_from(digits: Str) -> Text {
  count = screen_text.number(digits)
  forms[forms.partition_point(form => form.count < count)].text
}

// The narrowest short range that holds all of a full one, if that has fewer characters.
pub fn shorten_range(cell: Str) -> Text {
  if cell == "?" { return cell }
  (low, high) = cell.cut_text("–")
  (start, end) = (highest_up_to(low), lowest_from(high else low))
  short = if start == end { start } else { "{start}–{end}" }
  if short.char_count() < cell.char_count() { short } else { cell }
}

const count_titles: List<Str> = ["Recent", "Earlier", "Before", "Peak"]

// A row's last column is its trend or its state, which begins with one of these words.
const last_column_starts: List<Str> = ["▲", "not", "unclear", "too", "gap", "going", "over"]

// The counts come just before the last column, and the header says how many there are. They're
// found from the right, since Began can be one word or two, or be left out.
fn shorten_row(row: Str, header: Str) -> Text {
  var cells = row.words().map(cell => "{cell}")
  last = cells.find_last_where(cell => last_column_starts.has(cell)) else panic("{row} isn't a row")
  counts = header.words().filter(title => count_titles.has(title)).size
  for at in last - counts..last { cells[at] = shorten_range(cells[at]) }
  if cells[last] == "▲" { cells[last + 1] = "+" + highest_up_to(cells[last + 1]) }
  cells.join(" ")
}

// What a screen has to say with `--short`, given what it says without. The room that's saved
// mustn't change which columns there are, or where a question is cut.
pub fn shorten(lines: [Text]) -> List<Text> {
  footnote = "A question with no counter had at most "
  var header: Text = "", short = List<Text>()
  for line in lines {
    if line.is_empty() { header = "" }
    keeps_full_numbers = header.ends_with("Trend") and line.starts_with("◆")
    if not header.is_empty() and not keeps_full_numbers {
      short.push(shorten_row(line, header))
    } else if line.strip_prefix(footnote) is some(rest) {
      digits = rest.cut(' ').0
      short.push(footnote + lowest_from(digits) + rest[digits.size..])
    } else {
      short.push(line)
    }

    if line.starts_with("Rank Question") or line.ends_with("Peak State") { header = line }
  }

  short
}
