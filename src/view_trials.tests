// Generated files and keys, with the whole screen compared with a plain count of every view.
import random
import system { FakeDisk }
import ./drawn { Key, Limit, Question, SlicesPerWindow }
import ./plain_count { PlainCount }
import ./screen { Screen, Setup, append, down, save, up }
import ./screen_text

with Fs, Disk, FileInfo, FileControl = FakeDisk.new()

type Burst = Int where 1 <= it <= 400
type Seconds = Int where 0 <= it < 40

// A view is dated so many seconds before the clock, and one that's ahead is just too far after it.
type Step = view(Seconds, Question, Burst) | view_ahead(Question) | wait(Seconds) | press(Key)

// The real screen, and a count of every view to compare it with.
type Trial { screen: Screen, model: PlainCount, shows_all: Bool = true }

fn Trial.new(limit: Limit, slices_per_window: SlicesPerWindow) -> Trial {
  save("")
  screen = Screen.before_reading(Setup {
    counters: limit,
    slice: 1s * plain_count.slice_seconds,
    window: slices_per_window,
    size: (140, 24),  // No sentence has to wrap.
    now: Moment.from_seconds(1000),
  })

  Trial { screen, model: PlainCount.new(limit, slices_per_window) }
}

fn Trial.view(edit self, lead: Int, question: Question, burst: Burst) {
  now = @screen.now.seconds()
  append("{now + lead} q{question}\n".repeat(burst))
  @model.add(now + lead, "q{question}", burst, now)
}

// Takes one step, checks the whole screen, and returns its rows.
fn Trial.run(edit self, step: Step) -> List<screen_text.ShownRow> {
  match step {
    :view(age, question, burst) => @view(-age, question, burst)
    :view_ahead(question) => @view(61, question, 1)
    :wait(seconds) => @screen.now += 1s * seconds
    :press(:down) => @screen.press(down)
    :press(:up) => @screen.press(up)
    :press(:pin) => {
      if @screen.selected_question() is some(question) { @model.toggle_pin(question) }
      @screen.press("p")
    }
    :press(:order) => {
      @screen.press("r")
      @shows_all = not @shows_all
    }
  }

  lines = @screen.lines()
  rows = screen_text.rows(lines)
  if @shows_all { @model.expect_shown(lines) } else { @expect_only_rising(lines) }

  if rows.is_empty() {
    expect lines[3] == @model.empty_list_sentence()
  } else {
    question = @screen.selected_question()
    selected = rows.first_where(row => row.question == question) else panic("no row is selected")
    expect screen_text.panel(lines) == plain_count.panel_for(selected)
  }

  rows
}

// Looks at the whole list to compare with, and then goes back to the row that was selected.
fn Trial.expect_only_rising(edit self, lines: [Text]) {
  selected = @screen.app.selected
  @screen.press("r")
  whole_list = @screen.lines()
  @screen.press("r" + down.repeat(selected))

  @model.expect_shown(whole_list)
  expected = screen_text.rows(whole_list).filter(row => row.is_pinned or row.trend.starts_with("▲"))
  expect screen_text.rows(lines).sorted_by(row => row.question)
    == expected.sorted_by(row => row.question)
  expect screen_text.unlisted_ceiling(lines) == screen_text.unlisted_ceiling(whole_list)
}

test "whatever is viewed and pressed, the screen tells the truth" (
  limit: Limit,
  slices_per_window: SlicesPerWindow,
  steps: List<Step>,
) {
  set_time_limit(120s)
  var trial = Trial.new(limit, slices_per_window)
  for step in steps { _ = trial.run(step) }
}

fn busy_step(edit rng: random.Rng) -> Step {
  match rng.below(16) {
    0 => :wait(rng.below(20))
    1 => :view_ahead(rng.below(6))
    2 => :view(rng.below(40), rng.below(6), 1 + rng.below(40))
    3 => :press(:down)
    4..=6 => :press(Key.all[rng.below(Key.all.size)])
    else => :view(0, rng.below(6), 1 + rng.below(40))
  }
}

// Generated lists are mostly too short to fill both windows.
test "the screen tells the truth on a long, busy run, which has every kind of trend and rank" {
  set_time_limit(120s)
  slices_per_window = each(1, 2, 3)
  var trial = Trial.new(8 * slices_per_window, slices_per_window), rng = random.new(1)
  var rows = List<screen_text.ShownRow>()
  for step in [Step.view(0, 0, 1), :press(:pin)] { rows.append(trial.run(step)) }
  for _ in 0..500 { rows.append(trial.run(busy_step(edit rng))) }

  // Such a run seldom leaves a slice empty, so it ends with an outage.
  if not trial.shows_all { _ = trial.run(:press(:order)) }
  for _ in 0..2 { _ = trial.run(:wait(39)) }
  for question in 0..6 { rows.append(trial.run(:view(0, question, 1))) }

  for trend in ["▲", "not rising", "too early", "gap"] {
    for is_pinned in [false, true] {
      expect rows.any(row => row.trend.starts_with(trend) and row.is_pinned == is_pinned)
    }
  }

  expect rows.any(row => row.trend == "unclear")
  expect rows.any(row => row.rank.low == row.rank.high)
  expect rows.any(row => row.rank.low < row.rank.high < screen_text.no_worst_rank)
  expect rows.any(row => row.rank.high == screen_text.no_worst_rank)
}
