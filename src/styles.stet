// The colors and styles that the screen is drawn in.
import extra/tui { Style }

pub const strong = Style { bold: true }
pub const muted = Style { dim: true }
pub const ready = Style { color: :green }
pub const good = Style { color: :green, bold: true }
pub const warning = Style { color: :yellow }
pub const bad = Style { color: :red, bold: true }

// White on red, since red is too close to the blocks' luminance to be read on any of them.
pub const overlap_style = Style {
  color: :numbered(160),
  background: :numbered(231),
  reverse: true,
  bold: true,
}

// One of the 256 indexed colors for each block. Each has a luminance of 0.1 to 0.3, which makes a
// contrast of 3 to 1 with both white and black. Red is kept for trouble.
const block_colors: List<u8> = [33, 136, 28, 200, 130, 99, 30, 126, 58, 25, 139, 60, 244, 92]

pub fn line_style(index: Size) -> Style {
  Style { color: :numbered(block_colors[index]), bold: true }
}

// This is in reverse video, so that a placed block still looks solid with no colors.
pub fn solid_style(index: Size) -> Style {
  Style { color: :numbered(block_colors[index]), background: :numbered(16), reverse: true }
}
