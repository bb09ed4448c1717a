// A plan as a short code for a link, such as "corner_430.100.0_480.150.90".
import ./corridor { Corridor, Plan }
import ./route { Angle, Pose, Route, X, Y, max_poses }

pub fn encode(plan: Plan) -> Text {
  poses = plan.route.poses.map(pose => "{pose.x}.{pose.y}.{pose.angle}")
  "{plan.corridor.name}_{poses.join("_")}"
}

pub fn decode(code: Str) -> Plan? {
  (name, some(rest)) = code.cut('_') else return none
  var poses = List<Pose>()
  for part in rest.split('_') { poses.push(try decode_pose(part)) }
  if not (1 <= poses.size <= max_poses) { return none }
  Plan { corridor: try Corridor.from_name(name), route: Route { poses } }
}

fn decode_pose(code: Str) -> Pose? {
  [x, y, angle] = code.split('.').list() else return none
  Pose {
    x: try X.of(try x.to_int()),
    y: try Y.of(try y.to_int()),
    angle: try Angle.of(try angle.to_int()),
  }
}
