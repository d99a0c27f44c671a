// A model of `--short` for tests, which lists every way to write a count, up to 999B. It's written
// from the rules' words, and uses nothing of the program's.

pub data Form { count: Int, text: Text }

// From the lowest count to the highest.
pub const forms: List<Form> = list_forms()

fn list_forms() -> List<Form> {
  var listed = List.filled_by(1000, count => Form { count, text: "{count}" })
  for (unit, letter) in [(1000, "k"), (1_000_000, "M"), (1_000_000_000, "B")] {
    for whole in 1..1000 {
      listed.push(Form { count: whole * unit, text: "{whole}{letter}" })
      if whole >= 10 { continue }
      for tenths in 1..10 {
        listed.push(Form {
          count: whole * unit + tenths * unit / 10,
          text: "{whole}.{tenths}{letter}",
        })
      }
    }
  }

  listed
}
