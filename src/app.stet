// Where the manager is looking, and the ways that she can move. This module knows nothing about the
// screen.
import ./curves { Pair }
import ./season { Season }
import ./window { Direction, Window }

pub data App { window: Window, pair: Pair = :ice }

pub fn App.new(season: Season) -> App {
  steps = season.books.steps
  App { window: Window.new(steps[0].time, steps[steps.size - 1].time) }
}

// Moves to the nearest minute in that direction that has a row in the logs.
pub fn App.go_to_row(edit self, season: Season, direction: Direction) {
  index = match direction {
    :back => season.books.steps_by(@window.cursor - 1) - 1
    :forward => season.books.steps_by(@window.cursor)
  }

  if season.books.steps.get(index) is some(step) { @window.jump_to(step.time) }
}
