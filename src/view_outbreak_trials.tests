// Generated files and keys, with the outbreaks on the screen compared with a plain count's.
import random
import system { FakeDisk }
import ./drawn { Question, SlicesPerWindow }
import ./plain_outbreaks { PlainOutbreaks }
import ./screen { Screen, Setup, append, down, save }
import ./screen_text

with Fs, Disk, FileInfo, FileControl = FakeDisk.new()

type Jump = Int where -45 <= it <= 25
type FewViews = Int where 1 <= it <= 8
type OutbreakStep = view(Jump, Question, FewViews) | next_slice | pin | pin_outbreak | look

// The real screen, with counters to spare, and a model of the outbreaks to compare it with.
type OutbreakTrial { screen: Screen, model: PlainOutbreaks, latest: Int = 1000 }

fn OutbreakTrial.new(slices_per_window: SlicesPerWindow, min_gain: FewViews) -> OutbreakTrial {
  save("")
  screen = Screen.before_reading(Setup {
    counters: 6000,
    window: slices_per_window,
    outbreak: min_gain,
    size: (80, 120),
  })

  var trial = OutbreakTrial { screen, model: PlainOutbreaks.new(slices_per_window, min_gain) }
  for _ in 1..2 * slices_per_window { trial.view(10, 0, 1) }
  trial
}

fn OutbreakTrial.view(edit self, jump: Int, question: Int, burst: Int) {
  append("{@latest + jump} q{question}\n".repeat(burst))
  @model.add(@latest + jump, "q{question}", burst)
  @latest += max(jump, 0)
}

fn OutbreakTrial.run(edit self, step: OutbreakStep) {
  match step {
    :view(jump, question, burst) => @view(jump, question, burst)
    :next_slice => @view(10, 0, 1)
    :pin => @screen.press(down + "p")
    :pin_outbreak => @look("p")
    :look => @look("")
  }
}

fn OutbreakTrial.look(edit self, keys: Str) {
  expect @screen.outbreak_line() == @model.line() and @screen.gap_line() == @model.gap_line()
  @screen.press("o" + keys)
  rows = screen_text.outbreak_rows(@screen.lines())
  expect rows.map(row => copy row.trim_prefix("◆ ")) == @model.look()
  @screen.press("o")
}

test "whatever is viewed and pinned, the outbreaks are those of a plain count" (
  slices_per_window: SlicesPerWindow,
  min_gain: FewViews,
  steps: List<OutbreakStep>,
) {
  set_time_limit(120s)
  var trial = OutbreakTrial.new(slices_per_window, min_gain)
  for step in steps { trial.run(step) }
  trial.run(:look)
}

test "the outbreaks are those of a plain count on a long run, in which the list overflows" {
  set_time_limit(120s)
  var trial = OutbreakTrial.new(each(1, 2, 3), 3), rng = random.new(1)
  for _ in 0..60 {
    trial.view(if rng.chance(0.1) { 20 } else { 10 }, 0, 1)
    for _ in 0..rng.below(if rng.chance(0.2) { 500 } else { 40 }) {
      trial.view(if rng.chance(0.1) { -rng.below(45) } else { 0 }, rng.below(300), 1 + rng.below(8))
    }

    if rng.chance(0.7) {
      trial.run([OutbreakStep.pin, :pin_outbreak, :look][rng.below(3)])
    }
  }

  trial.run(:look)
  expect trial.model.pushed_out > 0 and trial.model.not_recorded > 0
}

// An outbreak only gets old if its question keeps its views, which random ones seldom do.
test "the outbreaks are those of a plain count when questions stay popular" {
  set_time_limit(120s)
  var trial = OutbreakTrial.new(each(1, 2, 3), 3), rng = random.new(1), regulars = 0
  var had_question_open_twice = false
  for _ in 0..60 {
    trial.view(if rng.chance(0.05) { 20 } else { 10 }, 0, 1)
    if rng.chance(0.3) { regulars = rng.below(160) }
    for question in 0..regulars { trial.view(0, question, 4) }
    for _ in 0..rng.below(8) { trial.view(0, rng.below(200), 1 + rng.below(40)) }
    if rng.chance(0.7) { trial.run(:look) }
    if trial.model.has_question_open_twice() { had_question_open_twice = true }
  }

  trial.run(:look)
  expect had_question_open_twice
  expect trial.model.pushed_out > trial.model.pushed_out_open > 0 and trial.model.not_recorded > 0
}

// A slice has a view of q0 and a burst, all of which are lost if logging is down.
data SiteSlice { question: Question, views: FewViews, is_down: Bool }

test "the list has the outbreaks that a log with no outage would give, or says that it may not" (
  slices_per_window: SlicesPerWindow,
  slices: List<SiteSlice>,
) {
  // Only here does the model get views that the file doesn't.
  var trial = OutbreakTrial.new(slices_per_window, 3)
  for slice in slices {
    for (jump, question, count) in [(10, 0, 1), (0, slice.question, slice.views)] {
      if slice.is_down {
        trial.latest += jump
        trial.model.add(trial.latest, "q{question}", count)
      } else {
        trial.view(jump, question, count)
      }
    }
  }

  // The last slice has to reach the earlier window, and be checked there.
  for _ in 0..=slices_per_window { trial.run(:next_slice) }
  expect trial.screen.outbreaks() == trial.model.look() or trial.screen.gap_line() is not none
}
