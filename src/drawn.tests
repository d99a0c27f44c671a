// The inputs that generated tests of the screen share. They're few, so that steps often overlap.

pub type Question = Int where 0 <= it < 6
pub type BigBurst = Int where 1 <= it <= 3000
pub type Limit = Size where 6 <= it <= 24
pub type Key = down | up | pin | order
pub type SlicesPerWindow = Size where 1 <= it <= 3

pub table Letter | sample: Str {
  plain          | "x"
  wide           | "世"
  accented       | "e\u{301}"
  emoji          | "👩\u{200d}💻"
  flag           | "🇳🇴"
  spaced         | "a b"
}
