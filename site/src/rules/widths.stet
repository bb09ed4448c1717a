// The three widths of Your Hallway, in centimeters.
import json { Json }

const narrowest = 60
const widest = 150

// A width is a whole number of cells, so that a wall never lies along the middle of a row.
pub const width_step = 2
pub type Width = Int where narrowest <= it <= widest and it % width_step == 0

pub data Widths { first_hall: Width, door: Width, last_hall: Width } where door <= last_hall
pub Widths is Json

pub const first_widths = Widths { first_hall: 100, door: 80, last_hall: 120 }

pub table Opening | title: Str {
  first_hall      | "First hall"
  door            | "Door"
  last_hall       | "Last hall"
}

// These very widths, or none if they couldn't be set.
pub fn exact_widths(first_hall: Int, door: Int, last_hall: Int) -> Widths? {
  claim (result is not none)
    == (door <= last_hall
      and [first_hall, door, last_hall].all(cm => 60 <= cm <= 150 and cm % 2 == 0))
  claim if result is some(it) {
    it.first_hall == first_hall and it.door == door and it.last_hall == last_hall
  }

  if door > last_hall { return none }
  Widths {
    first_hall: try Width.of(first_hall),
    door: try Width.of(door),
    last_hall: try Width.of(last_hall),
  }
}

pub fn Widths.at(self, opening: Opening) -> Width {
  match opening {
    :first_hall => @first_hall
    :door => @door
    :last_hall => @last_hall
  }
}

pub fn Widths.setting(self, opening: Opening, cm: Int) -> Widths {
  spec limit = if opening is :door { @last_hall } else { 150 }
  claim result.at(opening) == max(60, min(cm - cm.floor_mod(2), limit))

  // Nothing else moves, except a door that would be wider than its hall.
  claim if opening is not :first_hall { result.first_hall == @first_hall }
  claim if opening is not :last_hall { result.last_hall == @last_hall }
  claim if opening is not :door { result.door == min(@door, result.last_hall) }

  width = Width(cm.clamp(narrowest, widest) / width_step * width_step)
  match opening {
    :first_hall => Widths { ..self, first_hall: width }
    :door => Widths { ..self, door: min(width, @last_hall) }
    :last_hall => Widths { ..self, door: min(@door, width), last_hall: width }
  }
}
