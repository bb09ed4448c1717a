// The poses that the player sets. Lengths are in centimeters, and y points down.
import json { Json }

pub const max_x = 640
pub const max_y = 480
pub const max_angle = 270
pub const max_poses = 9

pub type X = Int where 0 <= it <= max_x
pub type Y = Int where 0 <= it <= max_y
pub type Angle = Int where -max_angle <= it <= max_angle

// Where the middle of the block is, and how many degrees it has turned clockwise.
pub data Pose { x: X, y: Y, angle: Angle }
pub Pose is Json

// The nearest pose that's on the floor plan, since a drag or a typed number may overshoot it.
pub fn Pose.new(x: Int, y: Int, angle: Int) -> Pose {
  Pose { x: x.clamp(0, max_x), y: y.clamp(0, max_y), angle: angle.clamp(-max_angle, max_angle) }
}

// A slide and a turn, to be made to one pose.
pub data Shift { right: Int = 0, down: Int = 0, clockwise: Int = 0 }

pub fn Pose.shifted(self, shift: Shift) -> Pose {
  Pose(@x + shift.right, @y + shift.down, @angle + shift.clockwise)
}

pub fn Pose.has_room_for(self, shift: Shift) -> Bool {
  // No shift that leads to a real pose is ruled out.
  claim every to: Pose {
    if to.x - @x == shift.right and to.y - @y == shift.down {
      if to.angle - @angle == shift.clockwise { result }
    }
  }

  0 <= @x + shift.right <= max_x
    and 0 <= @y + shift.down <= max_y
    and -max_angle <= @angle + shift.clockwise <= max_angle
}

// The poses in the order that they're visited. The corridor supplies the stops at either end.
pub data Route { poses: List<Pose> } where 1 <= poses.size <= max_poses
pub Route is Json

pub fn Route.can_add(self) -> Bool { @poses.size < max_poses }
pub fn Route.can_remove(self) -> Bool { @poses.size > 1 }

pub fn Route.replacing(self, index: Int, pose: Pose) -> Route {
  require 0 <= index < @poses.size
  claim result.poses == @poses.with_item_at(index, pose)

  var poses = @poses
  poses[index] = pose
  Route { poses }
}

pub fn Route.adding(self, index: Int, pose: Pose) -> Route {
  require @can_add(), 0 <= index <= @poses.size
  claim result.poses == @poses[..index] + [pose] + @poses[index..]

  var poses = @poses
  poses.insert(index, pose)
  Route { poses }
}

pub fn Route.removing(self, index: Int) -> Route {
  require @can_remove(), 0 <= index < @poses.size
  claim result.poses == @poses.without(index)

  var poses = @poses
  _ = poses.remove(index)
  Route { poses }
}
