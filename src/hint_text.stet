// Puts a hint into words.
import extra/tui { Run }
import ./game { Game, Suggestion }
import ./hint { Status, is_about, sends_away_needlessly }
import ./keys
import ./puzzles { letter }
import ./space { Axis }
import ./styles { bad, line_style, warning }

const admission = "Time ran out on whether it can stay. Press h to search further."

// Returns none if no hint has been asked for.
pub fn describe(game: Game) -> Run? {
  // If my block could stay but is sent elsewhere, the hint admits that time ran out.
  claim if game.suggestion()?.index == game.selected
      and game.hint is some(asked)
      and is_about(asked, game.board, game.selected)
      and sends_away_needlessly(asked) {
    result is some(words) and words.text.ends_with(admission)
  }

  asked = try game.hint
  if game.suggestion() is some(suggested) {
    var text = "Hint: {letter(suggested.index)} goes on the ◆ cells. {next_step(game, suggested)}"

    // The admission says to press h, which searches further only for that block on those cells.
    if asked.status is :out_of_time
        and suggested.index == game.selected
        and asked.was_asked_at(game.board, game.selected) {
      text += " {admission}"
    }

    return Run { text, style: line_style(suggested.index) }
  }

  why_no_place(asked.status)
}

fn why_no_place(status: Status) -> Run {
  match status {
    :searching(_) => Run { text: "Searching for a way to fill the box…" }
    :out_of_time => Run {
      text: "The search ran out of time, so there may or may not be a way from here. Press h to "
        + "search further.",
      style: warning,
    }
    :settled => Run {
      text: "The other blocks can't fill the space that's left, so something has to come out. "
        + "Press u to take back the last block.",
      style: bad,
    }
  }
}

fn next_step(game: Game, suggested: Suggestion) -> Text {
  if game.selected != suggested.index {
    return "Pick it with {letter(suggested.index)}, or press f to move it there."
  }

  held = game.board.blocks[suggested.index]
  turns = held.turns_to(suggested.target.shape()) else panic("the hint is out of reach")
  if not turns.is_empty() {
    typed = turns.map(turn => "{keys.turn_key(turn.plane, turn.is_backward)}").join(" ")
    return "Turn it with {typed}, or press f to move it there."
  }

  gap = suggested.target.corner().minus(held.corner())
  slides = Axis.all.flat_map(axis => {
    List.filled(Size(gap.along(axis).abs()), "{keys.slide_label(axis, gap.along(axis) < 0)}")
  })

  if slides.is_empty() { return "It's there now, so set it down." }
  "Slide it with {slides.join(" ")}, or press f to move it there."
}
