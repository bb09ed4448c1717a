// Puts the rules' answers into words.
import ../rules/trip { Trip, moments_per_leg }

pub fn cells(count: Int) -> Text {
  if count == 1 { "1 cell" } else { "{count.with_commas()} cells" }
}

fn stop_name(trip: Trip, stop: Int) -> Text {
  if stop == 0 {
    "the start"
  } else if stop == trip.stops.size - 1 {
    "the finish"
  } else {
    "pose {stop}"
  }
}

// Where the block is as a moment begins.
pub fn whereabouts(trip: Trip, moment: Int) -> Text {
  leg = moment / moments_per_leg
  percent = moment % moments_per_leg * 100 / moments_per_leg
  if moment == trip.moment_count() { return "at the finish" }
  if percent == 0 { return "leaving {stop_name(trip, leg)}" }
  "{percent}% of the way from {stop_name(trip, leg)} to {stop_name(trip, leg + 1)}"
}
