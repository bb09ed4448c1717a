// A plan as a short code for a link, such as "corner_430.100.0_480.150.90". Your Hallway's begins
// with its widths, as in "hallway-100-80-120_430.100.0".
import ./corridor { Corridor, Plan, fixed_corridors }
import ./route { Angle, Pose, Route, X, Y, max_poses }
import ./widths { exact_widths }

pub fn encode(plan: Plan) -> Text {
  poses = plan.route.poses.map(pose => "{pose.x}.{pose.y}.{pose.angle}")
  "{encode_corridor(plan.corridor)}_{poses.join("_")}"
}

fn encode_corridor(corridor: Corridor) -> Text {
  match corridor {
    :hallway(it) => "hallway-{it.first_hall}-{it.door}-{it.last_hall}"
    else => corridor.level().name
  }
}

pub fn decode(code: Str) -> Plan? {
  (name, some(rest)) = code.cut('_') else return none
  var poses = List<Pose>()
  for part in rest.split('_') { poses.push(try decode_pose(part)) }
  if not (1 <= poses.size <= max_poses) { return none }
  Plan { corridor: try decode_corridor(name), route: Route { poses } }
}

fn decode_corridor(code: Str) -> Corridor? {
  ["hallway", first_hall, door, last_hall] =
    code.split('-').list() else return fixed_corridors.first_where(it => it.level().name == code)

  :hallway(try exact_widths(try first_hall.to_int(), try door.to_int(), try last_hall.to_int()))
}

fn decode_pose(code: Str) -> Pose? {
  [x, y, angle] = code.split('.').list() else return none
  Pose {
    x: try X.of(try x.to_int()),
    y: try Y.of(try y.to_int()),
    angle: try Angle.of(try angle.to_int()),
  }
}
