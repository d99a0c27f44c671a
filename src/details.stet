// A panel about the selected question: its views in each slice, and its rank and trend in words. In
// the outbreak list, it's about the selected outbreak.
import printf
import unicode
import extra/term_ui as ui
import extra/tui { Frame, Style }
import ./app { App }
import ./chart { Row }
import ./styles { dim }
import ./summary { Range }
import ./words

const history_height = 4

// The panel's border and padding take these columns, both from its title and from its contents.
const border_width = 4

const eighths = [" ", "▁", "▂", "▃", "▄", "▅", "▆", "▇", "█"]

pub fn show(app: App, width: Size) {
  if app.is_showing_outbreaks() { show_outbreak(app, width) } else { show_question(app, width) }
}

fn show_question(app: App, width: Size) {
  row = app.row(app.selected) else return
  panel(row.question, width, () => history_and_sentences(app, row, width))
}

fn show_outbreak(app: App, width: Size) {
  entry = app.outbreaks().get(app.selected_outbreak) else return
  panel(entry.question, width, () => {
    ui.text(words.began_sentence(entry))
    ui.text(words.state_sentence(entry.state))
  })
}

// The question is the panel's title if it fits there.
fn panel(raw_question: Str, width: Size, contents: fn()) {
  question = printf.replace_control_chars(raw_question)
  room = width - border_width
  is_long = unicode.display_width(question) > room
  ui.panel(if is_long { "" } else { question }, padding: (1, 0), () => {
    if is_long {
      for line in wrap(question, room) { ui.label(line) }
    }

    contents()
  })
}

// Returns up to four lines. They break at any letter, and not between words, so that as much as
// possible fits. If it still doesn't, the last two are filled from the question's end.
fn wrap(question: Str, width: Int) -> List<Text> {
  var lines = List<Text>(), rest = question
  while not rest.is_empty() and lines.size < 4 {
    line = unicode.truncate(rest, width, ellipsis: "")
    rest = rest[line.size..]
    lines.push(line)
  }

  if rest.is_empty() { return lines }

  last = unicode.truncate_start(question, width, ellipsis: "")
  lines[..2] + [unicode.truncate_start(question[..question.size - last.size], width), last]
}

fn history_and_sentences(app: App, row: Row, width: Size) {
  // The history gets up to a third of the width, in as many whole columns for each slice as fit.
  slice_count = app.settings().slice_count()
  room = width / 3
  history_width = if room < slice_count { room } else { room - room % slice_count }
  ui.row(gap: 2, () => {
    ui.canvas(width: :fixed(history_width), height: :fixed(history_height), (edit frame) => {
      if app.history(row.question) is some(slices) { draw_history(edit frame, slices) }
    })

    ui.column(width: :fill, () => {
      ui.text(words.trend_sentence(row))
      ui.text(words.rank_sentence(row.rank))
    })
  })
}

// The earlier window's slices are dim. If there isn't a column for each slice, the oldest are left
// out.
fn draw_history(edit frame: Frame, slices: [Range]) {
  shown = slices.last_items(frame.columns)
  top = shown.map(count => count.high).max() else return
  width = frame.columns / shown.size
  for at, count in shown {
    is_recent = shown.size - at <= slices.size / 2
    style = if is_recent { Style { color: :cyan } } else { dim }
    for level, block in column_of(count, max(top, 1), frame.rows) {
      frame.put(at * width, frame.rows - 1 - level, block.repeat(width), style)
    }
  }
}

// The cells of one column, from the bottom. It's solid up to the lowest count, and shaded from
// there to the highest.
fn column_of(count: Range, top: Int, height: Size) -> List<Str> {
  solid = (count.low * height * 8).ceil_div(top)
  whole = (count.high * height * 8).ceil_div(top)
  List.filled_by(height, level => {
    solid_here = (solid - level * 8).clamp(0, 8)
    whole_here = (whole - level * 8).clamp(0, 8)
    if whole_here - solid_here >= 4 { "░" } else { eighths[solid_here] }
  })
}

expect column_of(Range { low: 12, high: 12 }, 32, 4) == ["█", "▄", " ", " "]
expect column_of(Range { low: 8, high: 24 }, 32, 4) == ["█", "░", "░", " "]
