// Runs the built program, PROGRAM, on a terminal of its own.
import exec
import tasks
import extra/tui

pub type Driver { child: exec.Child, screen: tui.Pane }

// The program's options. One that isn't set is left off its command line.
pub data Options {
  counters: Int? = none,
  slice: Duration? = none,
  window: Int? = none,
  outbreak: Int? = none,
  is_rotated: Bool = false,
  is_short: Bool = false,
}

fn Options.command(self) -> Command {
  program = Env.get("PROGRAM") else panic("PROGRAM isn't set")
  var words: List<Text> = ["{program}", "views.log"]
  if @counters is some(counters) { words += ["--counters", "{counters}"] }
  if @slice is some(slice) { words += ["--slice", "{slice}"] }
  if @window is some(window) { words += ["--window", "{window}"] }
  if @outbreak is some(gain) { words += ["--outbreak", "{gain}"] }
  if @is_rotated { words.push("--rotated") }
  if @is_short { words.push("--short") }
  exec.any_command(words)
}

// The program follows views.log.
pub fn Driver.start(options: Options = Options {}, rows: Size = 40) -> Driver {
  start = exec.Start {
    input: :terminal,
    output: :terminal,
    rows,
    columns: 100,
    input_permit: exec.any_input(),
  }

  :started(child) = exec.start(options.command(), start) else panic("it didn't start")
  Driver { child, screen: tui.Pane.new(100, rows, 0) }
}

pub fn Driver.press(self, keys: Str) {
  terminal = Exec.stream(@child, :input) else panic("it has no terminal")
  terminal.add(keys.bytes)
}

// Returns none once the program has ended.
fn Driver.next_output(self) -> List<u8>? {
  terminal = Exec.stream(@child, :input) else panic("it has no terminal")
  tasks.limit_waits(30s, () => terminal.next())
}

// Returns the text on the screen, once a whole frame shows `text`.
pub fn Driver.wait_for(edit self, text: Str) -> Text {
  @wait_until("show {text}", shown => shown.contains(text))
}

pub fn Driver.wait_until(edit self, goal: Str, is_reached: fn(Str) -> Bool) -> Text {
  loop {
    shown = @screen.frame(0).text()
    if not @screen.is_updating() and is_reached(shown) { return shown }
    output = @next_output() catch _ { none }
    _ = @screen.push(output else panic("it didn't {goal}, but showed {shown}"))
  }
}

pub fn Driver.quit(self) {
  @press("q")

  // Read to the end, since it can't end while the terminal's buffer is full.
  while @next_output() is not none {}
  if not exec.wait_for_end(@child) is :exited(0) { panic("it didn't end cleanly") }
}
