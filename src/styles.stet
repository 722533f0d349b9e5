// What each color means. These are the terminal's own colors, so they suit a light or a dark
// screen.
import extra/tui { Style }

pub const plain = Style {}
pub const strong = Style { bold: true }
pub const faint = Style { dim: true }
pub const ice = Style { color: :cyan, bold: true }
pub const taken = Style { color: :green, bold: true }
pub const waiting = Style { color: :yellow, bold: true }
pub const short = Style { color: :red, bold: true }
pub const falling = Style { color: :red }
pub const flag = Style { color: :magenta }
pub const impossible = Style { color: :magenta, bold: true, reverse: true }
