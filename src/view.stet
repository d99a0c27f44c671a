// What the screen shows, and what each key does.
import extra/term_ui as ui
import extra/tui { Run, Style }
import ./app { App }
import ./details
import ./outbreak_table
import ./question_table
import ./styles { alert, dim, warning }
import ./words

pub const poll_interval = 250ms
const notice_time = 4s

// A file with no views for this long is no longer called live.
const quiet_after = 10s

// With less room than this, the table gets it all.
const min_rows_for_details = 15

// This runs again after every key or timer, so the state only changes inside a handler.
pub fn show(edit app: App, now: Moment) {
  has_backlog = app.percent_read() is not none and app.problem is none
  if ui.every("poll", if has_backlog { 1ms } else { poll_interval }) { app.refresh(now) }

  heading(app, now)
  if app.is_list_empty() { empty_list(app, has_backlog) } else { table_and_panel(edit app) }
  if app.has_outbreak_list() { outbreak_lines(app) }
  footnotes(app, now)
  keys(edit app, now)
}

fn table_and_panel(edit app: App) {
  ui.with_size((width, height) => {
    if app.is_showing_outbreaks() {
      outbreak_table.show(edit app)
    } else {
      question_table.show(edit app)
    }

    if height >= min_rows_for_details { details.show(app, width) }
  })
}

// Says why the list has no rows, unless that's because the file hasn't been read yet.
fn empty_list(app: App, has_backlog: Bool) {
  if app.is_showing_outbreaks() {
    ui.text("\nNo outbreak recorded.", align: :center)
  } else if app.snapshot.times is not none {
    ui.text("\n{words.none_rising(app.snapshot.chart.coverage)}", align: :center)
  } else if not has_backlog {
    ui.text("\nNo views yet. Each line of the file should be like this:\n", align: :center)
    ui.label("2027-01-05T12:00:00Z How do I undo a commit?", style: dim, align: :center)
  }

  ui.spacer()
}

fn keys(edit app: App, now: Moment) {
  // The row's own mark is out of date until the recount is over.
  is_pinned = app.selected_question() is some(question) and app.is_pinned(question)
  if ui.is_pressed(:char('p'), help: if is_pinned { "unpin" } else { "pin, to count exactly" }) {
    app.toggle_pin(now)
  }

  if ui.is_pressed(
    :char('r'),
    help: if app.is_showing_rising() { "show all" } else { "show rising" },
  ) {
    app.switch_order()
  }

  if app.has_outbreak_list()
      and ui.is_pressed(
        :char('o'),
        help: if app.is_showing_outbreaks() { "back" } else { "outbreaks" },
      ) {
    app.toggle_outbreaks()
  }

  if ui.is_pressed(:char('q'), help: "quit") { ui.quit() }

  if app.is_refusing_pin {
    ui.text(
      "No counter is free for another pin. Unpin one, or start with more --counters.",
      style: warning,
    )
    if ui.after("refusal", notice_time) { app.is_refusing_pin = false }
  }

  ui.key_help()
}

fn heading(app: App, now: Moment) {
  limit = app.settings().max_counters
  ui.row(gap: 2, () => {
    ui.label("Rising Questions", style: Style { bold: true })
    ui.styled_text([status(app, now)], wraps: false, width: :fill)
    ui.label(
      "{app.snapshot.counters_in_use.with_commas()} of {limit.with_commas()} counters",
      style: dim,
    )
  })

  times = app.snapshot.times else return ui.label("")
  for line in words.windows(times) { ui.label(line, style: dim) }
}

fn status(app: App, now: Moment) -> Run {
  if app.problem is not none {
    return Run { text: "○ stalled", style: Style { color: :red } }
  }

  if app.percent_read() is some(percent) {
    return Run { text: "◐ reading {percent}%", style: warning }
  }

  times = app.snapshot.times else return Run { text: "○ waiting", style: dim }
  silence = now - times.latest_view
  if silence < quiet_after {
    return Run { text: "● live", style: Style { color: :green } }
  }

  Run { text: "○ last view {words.age(silence)} ago", style: warning }
}

fn outbreak_lines(app: App) {
  (open, new) = (app.outbreaks().count(outbreak => outbreak.is_open()), app.new_outbreak_count())
  ending = if app.has_left_out_outbreaks() { ", some left out" } else { "" }
  ui.text(
    "Outbreaks: {open} open, {new} new{ending}",
    style: if open + new > 0 { alert } else { dim },
  )
  if app.last_gap_check() is some(moment) {
    ui.text(words.gap_sentence(moment, app.latest_view()), style: warning)
  }
}

// What the table leaves out.
fn footnotes(app: App, now: Moment) {
  ceiling = app.snapshot.chart.unlisted_ceiling
  if ceiling > 0 {
    ui.text(words.unlisted_sentence(ceiling, app.notation), style: dim)
  }

  if words.skipped(app.snapshot.skipped) is some(message) { ui.text(message, style: warning) }
  if app.restarted() is some(moment) { ui.text(words.replaced(moment, now), style: dim) }
  if app.problem is some(problem) {
    ui.text("Can't read the file, still trying: {problem}", style: Style { color: :red })
  }
}
