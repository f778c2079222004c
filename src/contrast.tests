// Judges colors as the eye does, taking them to be xterm's 256. It shares no code with the drawing.
import colors
import extra/tui { Frame, Style }

const white = colors.rgb(255, 255, 255)
const black = colors.rgb(0, 0, 0)

// Returns none for the terminal's own colors, which could be anything.
pub fn shade_of(color: tui.Color) -> colors.Color? {
  levels: [u8; 6] = [0, 95, 135, 175, 215, 255]
  match color {
    :rgb(red, green, blue) => colors.rgb(red, green, blue)
    :numbered(number) if number >= 232 => {
      gray = 8 + 10 * (number - 232)
      colors.rgb(gray, gray, gray)
    }
    :numbered(number) if number >= 16 => {
      at = number - 16
      colors.rgb(levels[at / 36], levels[at / 6 % 6], levels[at % 6])
    }
    else => none
  }
}

fn light(channel: u8) -> F64 { colors.srgb_to_linear(F64(channel) / 255.0) }

fn luminance(color: colors.Color) -> F64 {
  0.2126 * light(color.red()) + 0.7152 * light(color.green()) + 0.0722 * light(color.blue())
}

// WCAG's ratio, from 1 to 21.
fn contrast(a: colors.Color, b: colors.Color) -> F64 {
  (first, second) = (luminance(a) + 0.05, luminance(b) + 0.05)
  max(first, second) / min(first, second)
}

expect contrast(white, black).to_fixed(2) == "21.00"
expect shade_of(:numbered(227)).map(yellow => contrast(yellow, white).to_fixed(2)) == "1.06"

// Reverse video only swaps the two colors, so it makes no difference here.
fn is_readable(style: Style) -> Bool {
  behind = shade_of(style.background)
  ink = shade_of(style.color) else return behind is none
  not style.dim and [white, black].all(terminal => contrast(ink, behind else terminal) >= 3.0)
}

// The text that has less than 3 to 1 with what's behind it, on a white terminal or a black one.
pub fn faint_text(frame: Frame) -> List<Text> {
  frame.runs()
    .flat_map(runs => runs.filter(run => not run.text.is_blank() and not is_readable(run.style)))
    .map(run => run.text)
}
