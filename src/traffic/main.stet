// traffic
//
// Prints made-up page views, to try the board on.
import cli
import io
import random
import tasks
import time

type Count = Int where it >= 1, "must be at least 1"

// Prints the last twelve minutes of a made-up site's page views, and then goes on live.
data Options is cli.Cli {
  rate: Count = 300,     // about N views a second
  seconds: Size = 3600,  // stop after N seconds of live views
}

const backlog_seconds = 12 * 60
const question_count = 5_000_000.0

const classics = [
  "How do I undo my last commit?",
  "How do I exit Vim?",
  "How do I center a div?",
  "Why is 0.1 + 0.2 not 0.3?",
  "What is a NullPointerException?",
  "How do I read a file line by line?",
  "Can a regex parse HTML?",
  "How do I sort a dict by value?",
  "What does yield do?",
  "Merge or rebase?",
  "Why is my loop off by one?",
  "How do I format a date?",
]

// A new outage begins in each period, and takes a share of the traffic that swells and then fades.
const outage_period = 240
const outage_peak_share = 0.2

const outages = [
  "npm ERR! 404 left-pad not found",
  "SSL: certificate has expired",
  "docker pull: 429 Too Many Requests",
  "pip: No module named 'distutils'",
  "git: host key has changed",
]

// A question's popularity is in inverse proportion to its number, as on a real site.
fn question_at(second: Int, edit rng: random.Rng) -> Text {
  progress = F64(second.floor_mod(outage_period)) / F64(outage_period)
  if rng.chance(outage_peak_share * 4.0 * progress * (1.0 - progress)) {
    return outages[second.floor_div(outage_period).floor_mod(outages.size)]
  }

  number = question_count.pow(rng.float()).to_int() else panic("it's from 1 to question_count")
  classics.get(number - 1) else "/questions/{number * 7919 % 80_000_000}"
}

fn views_in(second: Int, rate: Count, edit rng: random.Rng) -> Text {
  stamp = time.Timestamp.of(Moment.from_seconds(second)).text()
  var lines = ""
  for _ in 0..rate { lines.add("{stamp} {question_at(second, edit rng)}\n") }
  lines
}

fn main() -> u8 {
  options = cli.read<Options>("traffic") catch e { return cli.report(e) }
  var rng = random.new(1)
  start = Clock.now().seconds()
  for second in start - backlog_seconds..=start + options.seconds {
    wait = Moment.from_seconds(second) - Clock.now()
    if wait > 0s and tasks.sleep(wait) is not :woke { break }
    io.write_stdout(views_in(second, options.rate, edit rng)) catch e {
      return io.report(1, "traffic: {e}")
    }
  }

  0
}
