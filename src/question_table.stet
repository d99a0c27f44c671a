// The table of questions, with a bar for each recent count.
import printf
import extra/term_ui as ui
import extra/tui { Frame, Style }
import ./app { App }
import ./cells
import ./chart { Row }
import ./styles { alert, dim, warning }
import ./summary { Range }
import ./words { Notation }

// A column is left out of a screen that's narrower than its `min_screen_width`, so that there's
// still room for the question.
table Column | title: Str | align: ui.Align | min_screen_width: Size {
  pin        | ""         | :left           | 0
  rank       | "Rank"     | :right          | 0
  question   | "Question" | :left           | 0
  bar        | ""         | :left           | 76
  recent     | "Recent"   | :right          | 0
  earlier    | "Earlier"  | :right          | 60
  trend      | "Trend"    | :left           | 0
}

pub fn show(edit app: App) {
  ui.with_size((width, height) => {
    shown = Column.all.filter(column => width >= column.min_screen_width)

    // The selection is always in view, so no row that's further from it than this can be.
    nearby = app.rows(max(app.selected - height, 0), app.selected + height)
    columns = shown.map(column => ui.TableColumn {
      title: column.title,
      width: column_width(column, nearby, app.notation),
      align: column.align,
    })

    app.selected = ui.table_list(
      "questions",
      columns,
      app.row_count(),
      app.selected,
      (at, position) => {
        row = app.row(at) else panic("the table asked for a row past its end")
        cell(row, shown[position], app.highest_count, app.notation)
      },
    )
  })
}

// Numbers get all the room that they need, and the question and the bar share the rest.
fn column_width(column: Column, rows: [Row], notation: Notation) -> ui.Length {
  if column is :question { return :weighted(3) }
  if column is :bar { return :weighted(1) }
  :fixed(cells.fitted_width(column.title, rows, row => cell_text(row, column, notation)))
}

fn cell(row: Row, column: Column, highest_count: Int, notation: Notation) {
  style = cell_style(row, column)
  if column is :bar {
    ui.canvas(
      height: :fixed(1),
      (edit frame) => frame.put(0, 0, bar(row.recent, highest_count, frame.columns), style),
    )
  } else {
    ui.label(cell_text(row, column, notation), style: style, align: column.align)
  }
}

// The bar is solid up to the lowest count, and dotted from there to the highest.
fn bar(count: Range, highest_count: Int, width: Size) -> Text {
  if highest_count == 0 { return "" }
  solid = (count.low * width + highest_count / 2) / highest_count
  whole = (count.high * width + highest_count / 2) / highest_count
  "━".repeat(solid) + "┄".repeat(whole - solid)
}

fn cell_text(row: Row, column: Column, unless_pinned: Notation) -> Text {
  notation: Notation = if row.is_pinned { :full } else { unless_pinned }
  match column {
    :pin => cells.pin_mark(row.is_pinned)
    :rank => words.rank(row.rank)
    :question => printf.replace_control_chars(row.question)
    :bar => ""
    :recent => words.range(row.recent, notation)
    :earlier => if row.trend is :too_early { "?" } else { words.range(row.earlier, notation) }
    :trend => words.trend(row.trend, notation)
  }
}

fn cell_style(row: Row, column: Column) -> Style {
  match column {
    :pin => cells.pin_style
    :rank => if row.rank.worst == row.rank.best { Style { bold: true } } else { warning }
    :question => if is_surging(row) { alert } else { Style {} }
    :bar => if is_surging(row) { alert } else { Style { color: :cyan } }
    :recent => Style {}
    :earlier => dim
    :trend if is_surging(row) => alert
    :trend => if row.trend is :rising(_) { Style { color: :green } } else { dim }
  }
}

// A steady question often rises by a few views, so only one that has surely doubled stands out.
fn is_surging(row: Row) -> Bool { row.trend is :rising(gain) and gain >= row.earlier.high }

expect bar(Range { low: 50, high: 80 }, 100, 10) == "━━━━━┄┄┄"

expect bar(Range { low: 1, high: 9 }, 100, 10) == "┄"
  and bar(Range { low: 0, high: 0 }, 0, 10) == ""
