// The table of outbreaks.
import printf
import unicode
import extra/term_ui as ui
import extra/tui { Style }
import ./app { App }
import ./cells
import ./outbreak { Outbreak }
import ./styles { alert, dim, warning }
import ./words

table Column     | title: Str | align: ui.Align {
  pin            | ""         | :left
  question       | "Question" | :left
  began          | "Began"    | :left
  before         | "Before"   | :right
  peak           | "Peak"     | :right
  state          | "State"    | :left
  state_and_time | "State"    | :left
}

const min_screen_width_for_before = 60

// The ellipsis doesn't count.
const min_question_width = 20

const scroll_bar_width = 1

pub fn show(edit app: App) {
  ui.with_size((width, _) => {
    shown = choose_columns(app, width)
    columns = shown.map(column => ui.TableColumn {
      title: column.title,
      width: if column is :question { :fill } else { :fixed(column_width(app, column)) },
      align: column.align,
    })

    app.selected_outbreak = ui.table_list(
      "outbreaks",
      columns,
      app.outbreaks().size,
      app.selected_outbreak,
      (at, position) => {
        (entry, column) = (app.outbreaks()[at], shown[position])
        ui.label(
          cell_text(app, entry, column),
          style: cell_style(entry, column),
          align: column.align,
        )
      },
    )
  })
}

// The first layout that has room for every question, or else the barest.
fn choose_columns(app: App, screen_width: Size) -> List<Column> {
  choices = layouts(screen_width)
  barest = choices.size - 1
  choices[..barest].first_where(columns => has_room_for_questions(app, columns, screen_width))
    else choices[barest]
}

// The columns that a screen may have, from the fullest choice to the barest.
fn layouts(screen_width: Size) -> List<List<Column>> {
  if screen_width >= min_screen_width_for_before {
    [
      [:pin, :question, :began, :before, :peak, :state_and_time],
      [:pin, :question, :began, :before, :peak, :state],
      [:pin, :question, :before, :peak, :state],
    ]
  } else {
    [
      [:pin, :question, :began, :peak, :state_and_time],
      [:pin, :question, :began, :peak, :state],
      [:pin, :question, :peak, :state],
    ]
  }
}

// The question gets the room that the others don't need, each with a space to set it apart.
fn has_room_for_questions(app: App, columns: [Column], screen_width: Size) -> Bool {
  others = columns.filter(column => column is not :question)
  room = screen_width - scroll_bar_width - others.sum(column => column_width(app, column) + 1)
  app.outbreaks().all(entry => shows_enough(cell_text(app, entry, :question), room))
}

fn shows_enough(question: Str, room: Int) -> Bool {
  before_ellipsis = unicode.truncate(question, room - 1, ellipsis: "")
  unicode.display_width(before_ellipsis) >= min_question_width
    or unicode.display_width(question) <= room
}

fn column_width(app: App, column: Column) -> Size {
  cells.fitted_width(column.title, app.outbreaks(), entry => cell_text(app, entry, column))
}

fn cell_text(app: App, entry: Outbreak, column: Column) -> Text {
  match column {
    :pin => cells.pin_mark(app.is_pinned(entry.question))
    :question => printf.replace_control_chars(entry.question)
    :began => words.when(entry.began, app.latest_view())
    :before => words.range(entry.before, app.notation)
    :peak => words.range(entry.peak, app.notation)
    :state_and_time => words.state_and_time(entry.state, app.latest_view())
    :state => words.state(entry.state)
  }
}

fn cell_style(entry: Outbreak, column: Column) -> Style {
  match column {
    :pin => cells.pin_style
    :began | :peak => Style {}
    :before => dim
    :question | :state | :state_and_time => match entry.state {
      :going_on => alert
      :unclear => warning
      :over(_) => Style {}
    }
  }
}
