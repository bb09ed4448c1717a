// The corridors that there are to get through.
import json { Json }
import ./contact { Wall, units_per_cm }
import ./route { Pose, Route }

pub table Corridor | title: Str    | start: Pose       | finish: Pose {
  corner           | "The Corner"  | Pose(210, 100, 0) | Pose(480, 295, 90)
  squeeze          | "The Squeeze" | Pose(210, 100, 0) | Pose(480, 320, 90)
  dogleg           | "The Dogleg"  | Pose(185, 100, 0) | Pose(455, 380, 0)
  landing          | "The Landing" | Pose(210, 170, 0) | Pose(210, 310, 180)
}

pub Corridor is Json

// A fixed stop after the player's poses, where the block is in line with the last hall but its tail
// has still to go in. Only a hall that's narrower than the block needs one. Saved routes and links
// aim their last leg at it, so moving it would change their sofas.
pub fn Corridor.lineup(self) -> Pose? {
  if self is :squeeze { Pose(480, 295, 90) } else { none }
}

// The walls run on to here, which is further than the block can reach.
const far = 1000

fn wall(left: Int = -far, top: Int = -far, right: Int = far, bottom: Int = far) -> Wall {
  Wall {
    left: left * units_per_cm,
    top: top * units_per_cm,
    right: right * units_per_cm,
    bottom: bottom * units_per_cm,
  }
}

pub fn Corridor.walls(self) -> List<Wall> {
  match self {
    :corner => [wall(bottom: 50), wall(left: 530), wall(top: 150, right: 430)]
    :squeeze => [wall(bottom: 50), wall(left: 530), wall(top: 150, right: 460)]
    :dogleg => [
      wall(bottom: 50),
      wall(left: 370, bottom: 330),
      wall(top: 150, right: 270),
      wall(top: 430),
    ]
    :landing => [
      wall(bottom: 120),
      wall(left: 530),
      wall(top: 220, right: 430, bottom: 260),
      wall(top: 360),
    ]
  }
}

// The route that a player begins with. It gets a sofa through, and leaves plenty to improve.
pub fn Corridor.first_route(self) -> Route {
  poses: List<Pose> = match self {
    :corner => [Pose(430, 100, 0), Pose(470, 110, 45), Pose(480, 150, 90)]
    :squeeze => [Pose(420, 100, 0), Pose(470, 110, 45), Pose(480, 160, 90)]
    :dogleg => [Pose(290, 100, 0), Pose(320, 130, 70), Pose(320, 350, 70), Pose(350, 380, 0)]
    :landing => [
      Pose(430, 170, 0),
      Pose(470, 180, 45),
      Pose(480, 240, 90),
      Pose(470, 300, 135),
      Pose(430, 310, 180),
    ]
  }

  Route { poses }
}

// All that decides which sofa comes out.
pub data Plan { corridor: Corridor, route: Route }

pub fn Corridor.first_plan(self) -> Plan { Plan { corridor: self, route: @first_route() } }
