// Runs the built program, PROGRAM, on a terminal of its own.
import exec
import tasks
import extra/tui

pub type Driver { child: exec.Child, screen: tui.Pane }

pub data Sizes { counters: Int, slice: Duration, window: Int, outbreak: Int? = none }

// The program follows views.log, with its default settings unless it's given `sizes`, or else
// `is_rotated` or `is_short`.
pub fn Driver.start(
  rows: Size = 40,
  sizes: Sizes? = none,
  is_rotated: Bool = false,
  is_short: Bool = false,
) -> Driver {
  program = Env.get("PROGRAM") else panic("PROGRAM isn't set")
  command: Command = match sizes {
    some(Sizes { counters, slice, window, outbreak: some(gain) }) => "{program} views.log --counters {counters} --slice {exec.any_argument("{slice}")} --window {window} --outbreak {gain}"
    some(Sizes { counters, slice, window, .. }) => "{program} views.log --counters {counters} --slice {exec.any_argument("{slice}")} --window {window}"
    none if is_rotated => "{program} views.log --rotated"
    none if is_short => "{program} views.log --short"
    none => "{program} views.log"
  }

  options = exec.Start {
    input: :terminal,
    output: :terminal,
    rows,
    columns: 100,
    input_permit: exec.any_input(),
  }

  :started(child) = exec.start(command, options) else panic("it didn't start")
  Driver { child, screen: tui.Pane.new(100, rows, 0) }
}

pub fn Driver.press(self, keys: Str) {
  terminal = Exec.stream(@child, :input) else panic("it has no terminal")
  terminal.add(keys.bytes)
}

// Returns none once the program has ended.
fn Driver.next_output(self) -> List<u8>? {
  terminal = Exec.stream(@child, :input) else panic("it has no terminal")
  tasks.limit_waits(30s, () => terminal.next())
}

// Returns the text on the screen, once a whole frame shows `text`.
pub fn Driver.wait_for(edit self, text: Str) -> Text {
  @wait_until("show {text}", shown => shown.contains(text))
}

pub fn Driver.wait_until(edit self, goal: Str, is_reached: fn(Str) -> Bool) -> Text {
  loop {
    shown = @screen.frame(0).text()
    if not @screen.is_updating() and is_reached(shown) { return shown }
    output = @next_output() catch _ { none }
    _ = @screen.push(output else panic("it didn't {goal}, but showed {shown}"))
  }
}

pub fn Driver.quit(self) {
  @press("q")

  // Read to the end, since it can't end while the terminal's buffer is full.
  while @next_output() is not none {}
  if not exec.wait_for_end(@child) is :exited(0) { panic("it didn't end cleanly") }
}
