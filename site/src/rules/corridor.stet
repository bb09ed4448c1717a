// The corridors that there are to get through.
import json { Json }
import ./block { cell_cm, rows }
import ./contact { Wall, units_per_cm }
import ./route { Pose, Route }
import ./widths { Opening, Widths }

// The page's tabs. Each has one route on show, and its own steps to undo.
pub table Level | title: Str {
  corner        | "The Corner"
  squeeze       | "The Squeeze"
  dogleg        | "The Dogleg"
  landing       | "The Landing"
  hallway       | "Your Hallway"
}

pub Level is Json

// Each set of widths makes Your Hallway a different corridor, with its own records.
pub type Corridor = corner | squeeze | dogleg | landing | hallway(Widths)
pub Corridor is Json

pub const fixed_corridors: List<Corridor> = [:corner, :squeeze, :dogleg, :landing]

// Only Your Hallway takes any notice of the widths.
pub fn Level.corridor(self, widths: Widths) -> Corridor {
  match self {
    :corner => :corner
    :squeeze => :squeeze
    :dogleg => :dogleg
    :landing => :landing
    :hallway => :hallway(widths)
  }
}

pub fn Corridor.level(self) -> Level {
  match self {
    :corner => :corner
    :squeeze => :squeeze
    :dogleg => :dogleg
    :landing => :landing
    :hallway(_) => :hallway
  }
}

pub fn Corridor.start(self) -> Pose {
  match self {
    :corner | :squeeze | :hallway(_) => Pose(210, 100, 0)
    :dogleg => Pose(185, 100, 0)
    :landing => Pose(210, 170, 0)
  }
}

pub fn Corridor.finish(self) -> Pose {
  match self {
    :corner => Pose(480, 295, 90)
    :squeeze => Pose(480, 320, 90)
    :dogleg => Pose(455, 380, 0)
    :landing => Pose(210, 310, 180)
    // The block's tail has just cleared the door.
    :hallway(widths) => Pose(480, 230 + widths.first_hall, 90)
  }
}

// A fixed stop after the player's poses, where the block is in line with the last hall but its tail
// has still to go in. Only The Squeeze has one. Saved routes and links aim their last leg at it, so
// moving it would change their sofas.
pub fn Corridor.lineup(self) -> Pose? {
  if self is :squeeze { Pose(480, 295, 90) } else { none }
}

// How many of the block's rows fit the first hall at the start, where row 0 is by the outer wall.
pub fn Corridor.fitting_rows(self) -> Int {
  if self is :hallway(widths) { min(rows, widths.first_hall / cell_cm) } else { rows }
}

// The walls run on to here, which is further than the block can reach.
const far = 1000

fn wall(left: Int = -far, top: Int = -far, right: Int = far, bottom: Int = far) -> Wall {
  Wall {
    left: left * units_per_cm,
    top: top * units_per_cm,
    right: right * units_per_cm,
    bottom: bottom * units_per_cm,
  }
}

pub const door_thickness = 10

// Where one of Your Hallway's openings ends: how far down for the first hall, and otherwise across.
pub fn edge_of(widths: Widths, opening: Opening) -> Int {
  if opening is :first_hall { 50 + widths.first_hall } else { 530 - widths.at(opening) }
}

pub fn Corridor.walls(self) -> List<Wall> {
  match self {
    :corner => [wall(bottom: 50), wall(left: 530), wall(top: 150, right: 430)]
    :squeeze => [wall(bottom: 50), wall(left: 530), wall(top: 150, right: 460)]
    :dogleg => [
      wall(bottom: 50),
      wall(left: 370, bottom: 330),
      wall(top: 150, right: 270),
      wall(top: 430),
    ]
    :landing => [
      wall(bottom: 120),
      wall(left: 530),
      wall(top: 220, right: 430, bottom: 260),
      wall(top: 360),
    ]
    :hallway(widths) => {
      inner = edge_of(widths, :first_hall)
      [
        wall(bottom: 50),
        wall(left: 530),
        wall(top: inner, right: edge_of(widths, :last_hall)),
        wall(top: inner, right: edge_of(widths, :door), bottom: inner + door_thickness),
      ]
    }
  }
}

// The route that a player begins with. It gets a sofa through, and leaves plenty to improve.
pub fn Corridor.first_route(self) -> Route {
  poses: List<Pose> = match self {
    :corner | :hallway(_) => [Pose(430, 100, 0), Pose(470, 110, 45), Pose(480, 150, 90)]
    :squeeze => [Pose(420, 100, 0), Pose(470, 110, 45), Pose(480, 160, 90)]
    :dogleg => [Pose(290, 100, 0), Pose(320, 130, 70), Pose(320, 350, 70), Pose(350, 380, 0)]
    :landing => [
      Pose(430, 170, 0),
      Pose(470, 180, 45),
      Pose(480, 240, 90),
      Pose(470, 300, 135),
      Pose(430, 310, 180),
    ]
  }

  Route { poses }
}

// All that decides which sofa comes out.
pub data Plan { corridor: Corridor, route: Route }

pub fn Corridor.first_plan(self) -> Plan { Plan { corridor: self, route: @first_route() } }
