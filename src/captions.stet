// The sentence under the map.
import ./app { App, Refusal }
import ./pendulum { Outcome }

pub fn for_refusal(refusal: Refusal) -> Text {
  match refusal {
    :blocked(:too_close_to(hue)) => "That's too close to the {hue.name} magnet."
    :blocked(:too_far_out) => "That's too far out for a magnet to hold the bob."
    :no_color_left => "All six magnets are on the table. Carry or remove one."
    :no_magnet_here => "There's no magnet here. Tab jumps to one."
    :no_magnets => "There are no magnets on the table. Press a to add one."
  }
}

fn promise(outcome: Outcome) -> Text {
  match outcome {
    :captured(hue) => "From here the bob settles on the {hue.name} magnet."
    :stalled => "From here the bob stalls away from every magnet."
    :unsettled => "From here the bob doesn't settle."
  }
}

fn report(outcome: Outcome) -> Text {
  match outcome {
    :captured(hue) => "The bob settled on the {hue.name} magnet."
    :stalled => "The bob stalled away from every magnet."
    :unsettled => "The bob was still swinging when its time ran out."
  }
}

fn forecast(outcome: Outcome) -> Text {
  match outcome {
    :captured(hue) => "The map promises {hue.name}."
    :stalled | :unsettled => "The map promises no winner."
  }
}

pub fn status(state: App) -> Text {
  if state.carried is some(hue) {
    return "Carrying the {hue.name} magnet. Move it, and press c to put it down."
  }

  if state.swing is some(watched) {
    actual = watched.ending() else {
      promised = state.basins.ending(watched.start) else return "Swinging…"
      return "Swinging… {forecast(promised.outcome)}"
    }

    if watched.start == state.cursor() { return "{report(actual.outcome)} Esc clears its path." }
  }

  ending = state.basins.ending(state.cursor())
    else return "This cell isn't finished, so its color is only a guess."

  promise(ending.outcome)
}
