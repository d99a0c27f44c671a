// The table of outbreaks.
import printf
import unicode
import extra/term_ui as ui
import extra/tui { Style }
import ./app { App }
import ./cells
import ./outbreak { Outbreak }
import ./styles { alert, dim, warning }
import ./words

// A column is left out of a screen that's narrower than its `min_screen_width`, so that there's
// still room for the question.
table Column | title: Str | align: ui.Align | min_screen_width: Size {
  pin        | ""         | :left           | 0
  question   | "Question" | :left           | 0
  began      | "Began"    | :left           | 0
  before     | "Before"   | :right          | 60
  peak       | "Peak"     | :right          | 0
  state      | "State"    | :left           | 0
}

// What's left out of every row, so that no question is cut to under `min_question_width`.
table Layout    | has_over_time: Bool | has_began: Bool {
  whole         | true                | true
  without_time  | false               | true
  without_began | false               | false
}

// The ellipsis doesn't count.
const min_question_width = 20

const scroll_bar_width = 1

pub fn show(edit app: App) {
  ui.with_size((width, _) => {
    layout = Layout.all.first_where(choice => has_room_for_questions(app, choice, width))
      else Layout.without_began
    shown = shown_columns(layout, width)
    columns = shown.map(column => ui.TableColumn {
      title: column.title,
      width: if column is :question { :fill } else { :fixed(column_width(app, column, layout)) },
      align: column.align,
    })

    app.selected_outbreak = ui.table_list(
      "outbreaks",
      columns,
      app.outbreaks().size,
      app.selected_outbreak,
      (at, position) => {
        (entry, column) = (app.outbreaks()[at], shown[position])
        ui.label(
          cell_text(app, entry, column, layout),
          style: cell_style(entry, column),
          align: column.align,
        )
      },
    )
  })
}

fn shown_columns(layout: Layout, screen_width: Size) -> List<Column> {
  Column.all.filter(column => {
    screen_width >= column.min_screen_width and (layout.has_began or column is not :began)
  })
}

// The question gets the room that the others don't need, each with a space to set it apart.
fn has_room_for_questions(app: App, layout: Layout, screen_width: Size) -> Bool {
  others = shown_columns(layout, screen_width).filter(column => column is not :question)
  taken = scroll_bar_width + others.sum(column => column_width(app, column, layout) + 1)
  app.outbreaks()
    .all(entry => shows_enough(cell_text(app, entry, :question, layout), screen_width - taken))
}

fn shows_enough(question: Str, room: Int) -> Bool {
  before_ellipsis = unicode.truncate(question, room - 1, ellipsis: "")
  unicode.display_width(before_ellipsis) >= min_question_width
    or unicode.display_width(question) <= room
}

fn column_width(app: App, column: Column, layout: Layout) -> Size {
  cells.fitted_width(column.title, app.outbreaks(), entry => cell_text(app, entry, column, layout))
}

fn cell_text(app: App, entry: Outbreak, column: Column, layout: Layout) -> Text {
  latest_view = app.latest_view()
  match column {
    :pin => cells.pin_mark(app.is_pinned(entry.question))
    :question => printf.replace_control_chars(entry.question)
    :began => words.when(entry.began, latest_view)
    :before => words.range(entry.before, app.notation)
    :peak => words.range(entry.peak, app.notation)
    :state if layout.has_over_time => words.state_and_time(entry.state, latest_view)
    :state => words.state(entry.state)
  }
}

fn cell_style(entry: Outbreak, column: Column) -> Style {
  match column {
    :pin => cells.pin_style
    :began | :peak => Style {}
    :before => dim
    :question | :state => match entry.state {
      :going_on => alert
      :unclear => warning
      :over(_) => Style {}
    }
  }
}
