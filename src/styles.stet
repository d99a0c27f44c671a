// The styles that mean the same thing wherever they are on the screen.
import extra/tui { Style }

// For what the board is there to find: a question that has surely doubled, or an outbreak.
pub const alert = Style { color: :red, bold: true }

// For what's uncertain, late or left out.
pub const warning = Style { color: :yellow }

pub const dim = Style { dim: true }
