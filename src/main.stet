// rising FILE
//
// Follows a file of page views, and charts the busiest and the rising questions until the user
// quits.
import cli
import io
import screen_io { ScreenIo }
import terminal
import extra/term_ui as ui
import ./app { App }
import ./board { MinGain, Settings, SliceLength, WindowSize }
import ./feed { Feed }
import ./view

// Charts the busiest and the rising questions in FILE as it grows. Each line of FILE is a time, in
// RFC 3339 or Unix seconds, and then a question.
data Options {
  file: cli.File,
  counters: Size = 10_000,   // never use more than N counters
  slice: SliceLength = 30s,  // the length of a time slice
  window: WindowSize = 10,   // compare the latest N slices with the N before them
  rotated: Bool,             // a file that takes FILE's name carries on from the one before
  outbreak: MinGain?,        // remember each question that doubles and gains at least N views
  short: Bool,               // write big counts briefly, as in 1.5k or 12M
}
  where window <= counters / 2,
    "--counters must be at least twice --window, so that each slice has one"

Options is cli.Cli { file as "FILE" }

// How long the program has to finish after a signal such as SIGTERM.
const time_to_stop = 5s

// Takes over the terminal, runs the view until it ends, and then puts the terminal back.
fn run_on_screen(edit app: App) -> ui.Ending {
  // `ui.run` would copy the state for each event, and so double the counters.
  (ending, received) = terminal.full_screen(time_to_stop, screen => with ScreenIo = screen.io() {
    ui.run_without_undo(view: (edit provider) => with ui.View = edit provider {
      view.show(edit app, Clock.now())
    })
  })

  // If a signal stopped the program, it exits by that signal once main has returned.
  if received is some(signal) { Signals.exit_with_signal(signal) }
  ending
}

fn main() -> u8 {
  options = cli.read<Options>("rising") catch e { return cli.report(e) }
  settings = Settings {
    max_counters: options.counters,
    slice_length: options.slice,
    slices_per_window: options.window,
    outbreak_gain: options.outbreak,
  }

  feed = Feed.open(options.file.path(), settings, is_rotated: options.rotated) catch e {
    return io.report(1, "rising: {e}")
  }

  var app = App.new(feed, if options.short { :short } else { :full })
  ending = run_on_screen(edit app) catch e {
    return io.report(1, "rising: can't use the terminal: {e}")
  }

  match ending {
    :quit => 0
    :interrupted => 130  // as a shell reports Ctrl-C
  }
}
