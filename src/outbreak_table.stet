// The table of outbreaks.
import printf
import extra/term_ui as ui
import extra/tui { Style }
import ./app { App }
import ./outbreak { Outbreak }
import ./words

// A column is left out of a screen that's narrower than its `min_screen_width`, so that there's
// still room for the question.
table Column | title: Str | align: ui.Align | min_screen_width: Size {
  pin        | ""         | :left           | 0
  question   | "Question" | :left           | 0
  began      | "Began"    | :left           | 0
  before     | "Before"   | :right          | 60
  peak       | "Peak"     | :right          | 0
  state      | "State"    | :left           | 0
}

pub fn show(edit app: App) {
  ui.with_size((width, _) => {
    shown = Column.all.filter(column => width >= column.min_screen_width)
    columns = shown.map(column => ui.TableColumn {
      title: column.title,
      width: column_width(app, column),
      align: column.align,
    })

    app.selected_outbreak = ui.table_list(
      "outbreaks",
      columns,
      app.outbreaks().size,
      app.selected_outbreak,
      (at, position) => {
        (entry, column) = (app.outbreaks()[at], shown[position])
        ui.label(
          cell_text(app, entry, column),
          style: cell_style(entry, column),
          align: column.align,
        )
      },
    )
  })
}

// The question gets the room that the others don't need.
fn column_width(app: App, column: Column) -> ui.Length {
  if column is :question { return :fill }
  var width = max(column.title.size, 1)
  for entry in app.outbreaks() {
    width = max(width, cell_text(app, entry, column).char_count())
  }

  :fixed(width)
}

fn cell_text(app: App, entry: Outbreak, column: Column) -> Text {
  latest_view = app.snapshot.times?.latest_view
  match column {
    :pin => if app.is_pinned(entry.question) { "◆" } else { "" }
    :question => printf.replace_control_chars(entry.question)
    :began => words.when(entry.began, latest_view)
    :before => words.range(entry.before, app.notation)
    :peak => words.range(entry.peak, app.notation)
    :state => words.state(entry.state, latest_view)
  }
}

fn cell_style(entry: Outbreak, column: Column) -> Style {
  match column {
    :pin => Style { color: :cyan }
    :began | :peak => Style {}
    :before => Style { dim: true }
    :question | :state => match entry.state {
      :going_on => Style { color: :red, bold: true }
      :unclear => Style { color: :yellow }
      :over(_) => Style {}
    }
  }
}
