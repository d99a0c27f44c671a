// What the table of questions and the table of outbreaks have in common.
import extra/tui { Style }

pub const pin_style = Style { color: :cyan }

pub fn pin_mark(is_pinned: Bool) -> Text {
  if is_pinned { "◆" } else { "" }
}

// How wide a column has to be for its title and its cells, which can't have wide letters. It's at
// least 1, so that the first pin doesn't move the other columns.
pub fn fitted_width<T>(title: Str, rows: [T], cell_text: fn(T) -> Text) -> Size {
  var width = max(title.size, 1)
  for row in rows { width = max(width, cell_text(row).char_count()) }
  width
}
