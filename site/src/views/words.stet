// Puts the rules' answers into words.
import ../rules/route { Shift }
import ../rules/trip { Trip, moments_per_leg }

pub fn cells(count: Int) -> Text {
  if count == 1 { "1 cell" } else { "{count.with_commas()} cells" }
}

fn stop_name(trip: Trip, stop: Int) -> Text {
  if stop == 0 {
    "the start"
  } else if stop == trip.stops.size - 1 {
    "the finish"
  } else if trip.has_lineup and stop == trip.stops.size - 2 {
    "the lineup"
  } else {
    "pose {stop}"
  }
}

// Where the block is as a moment begins.
pub fn whereabouts(trip: Trip, moment: Int) -> Text {
  leg = moment / moments_per_leg
  percent = moment % moments_per_leg * 100 / moments_per_leg
  if moment == trip.moment_count() { return "at the finish" }
  if percent == 0 { return "leaving {stop_name(trip, leg)}" }
  "{percent}% of the way from {stop_name(trip, leg)} to {stop_name(trip, leg + 1)}"
}

// The last moment's percentage has two digits, and no stop has a longer name than "the finish".
pub fn longest_whereabouts(trip: Trip) -> Text { whereabouts(trip, trip.moment_count() - 1) }

fn amount(number: Int, unit: Str, if_negative: Str, if_positive: Str) -> Text? {
  if number == 0 { return none }
  "{number.abs()}{unit} {if number < 0 { if_negative } else { if_positive }}"
}

pub fn instruction(shift: Shift) -> Text {
  slides = [
    amount(shift.right, " cm", "left", "right"),
    amount(shift.down, " cm", "up", "down"),
  ].filter_map(it => it)
  var sentences = List<Text>()
  if not slides.is_empty() { sentences.push("Slide {slides.join(", ")}.") }
  if amount(shift.clockwise, "°", "counterclockwise", "clockwise") is some(turn) {
    sentences.push("Turn {turn}.")
  }

  sentences.join(" ")
}

// This slides both ways and turns, each in the direction that has the longer name. Like every
// nudge, it has one digit in each amount.
pub const longest_instruction = instruction(Shift { right: 8, down: 8, clockwise: -8 })
