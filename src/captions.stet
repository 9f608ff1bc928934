// The sentence under the map.
import ./app { App, Refusal }
import ./basins { true_ending }
import ./pendulum { Outcome }

pub fn for_refusal(refusal: Refusal) -> Text {
  match refusal {
    :blocked(:too_close_to(hue)) => "That's too close to the {hue.name} magnet."
    :blocked(:too_far_out) => "That's too far out for a magnet to hold the bob."
    :no_color_left => "All six magnets are on the table. Carry or remove one."
    :no_magnet_here => "There's no magnet here. Tab jumps to one."
    :no_magnets => "There are no magnets on the table. Press a to add one."
    :nothing_to_undo => "There's no change left to take back."
    :closest_zoom => "This is as close as it goes. Press o to go back."
    :widest_zoom => "This is the whole map already. Press i to magnify it."
    :carrying => "You can't magnify while carrying a magnet. Press c to put it down."
    :magnified => "Magnets are arranged on the whole map. Press o until you're back there."
  }
}

fn promise(outcome: Outcome) -> Text {
  match outcome {
    :captured(hue) => "From here the bob settles on the {hue.name} magnet."
    :stalled => "From here the bob stalls away from every magnet."
    :unsettled => "From here the bob doesn't settle."
  }
}

fn report(outcome: Outcome) -> Text {
  match outcome {
    :captured(hue) => "The bob settled on the {hue.name} magnet."
    :stalled => "The bob stalled away from every magnet."
    :unsettled => "The bob was still swinging when its time ran out."
  }
}

fn forecast(outcome: Outcome) -> Text {
  match outcome {
    :captured(hue) => "The map promises {hue.name}."
    :stalled | :unsettled => "The map promises no winner."
  }
}

spec fn is_at_ended_swing(state: App) -> Bool {
  state.swing is some(watched)
    and watched.ending() is not none
    and watched.start == state.cursor_cell()
}

pub fn status(state: App) -> Text {
  // While the bob swings, the promise is about the cell that it left, wherever the cursor has gone.
  claim if state.carried is none and state.swing is some(watched) and watched.ending() is none {
    if state.basins.ending(watched.start) is none {
      result == "Swinging…"
    } else if watched.outcome() is :captured(hue) {
      result == "Swinging… The map promises {hue.name}."
    } else {
      result == "Swinging… The map promises no winner."
    }
  }

  // Once it has ended, a cursor on that cell is told what happened.
  claim if state.carried is none and is_at_ended_swing(state) and state.swing is some(watched) {
    match watched.outcome() {
      :captured(hue) => result == "The bob settled on the {hue.name} magnet. Esc clears its path."
      :stalled => result.starts_with("The bob stalled")
      :unsettled => result.starts_with("The bob was still swinging")
    }
  }

  // Any other cursor is told what a swing from its own cell would do, if that cell is finished.
  claim if state.carried is none and not state.is_swinging() and not is_at_ended_swing(state) {
    if state.basins.ending(state.cursor_cell()) is none {
      result.starts_with("This cell isn't finished")
    } else {
      match true_ending(state.basins.tabletop, state.basins.viewport, state.cursor_cell()).outcome {
        :captured(hue) => result == "From here the bob settles on the {hue.name} magnet."
        :stalled => result.starts_with("From here the bob stalls")
        :unsettled => result.starts_with("From here the bob doesn't settle")
      }
    }
  }

  if state.carried is some(hue) {
    return "Carrying the {hue.name} magnet. Move it, and press c to put it down."
  }

  if state.swing is some(watched) {
    actual = watched.ending() else {
      promised = state.basins.ending(watched.start) else return "Swinging…"
      return "Swinging… {forecast(promised.outcome)}"
    }

    if watched.start == state.cursor_cell() {
      return "{report(actual.outcome)} Esc clears its path."
    }
  }

  ending = state.basins.ending(state.cursor_cell())
    else return "This cell isn't finished, so its color is only a guess."

  promise(ending.outcome)
}
