// The plans and saves that tests share. A plan is written as a link, to open or for `plan_of`.
import json
import ./rules/corridor { Plan }
import ./rules/link
import ./rules/route { Pose, Route }

// This takes a whole link, or just its code.
pub fn plan_of(text: Str) -> Plan {
  link.decode(text.strip_prefix("/?plan=") else text) else panic("the code is mistyped")
}

pub fn round_the_corner(poses: List<Pose>) -> Plan {
  Plan { corridor: :corner, route: Route { poses } }
}

// The text of a save from an older page, with at most one route and one best, each given as a link.
// It's spelled out here, so that it stays as it was whatever the page writes today.
pub fn older_save(latest: Str? = none, best: Str? = none, is_from_link: Bool = false) -> Text {
  var text = `{"latest":[` + entry(latest) + `],"best":[` + entry(best) + "]"
  if is_from_link and latest is some(it) {
    text.add(`,"latest_from_link":["` + plan_of(it).corridor.level().name + `"]`)
  }

  text + "}"
}

fn entry(text: Str?) -> Text {
  plan = plan_of(text else return "")
  poses = plan.route.poses.map(it => json.fill(`{"x":?,"y":?,"angle":?}`, it.x, it.y, it.angle))
  `["` + plan.corridor.level().name + `",{"poses":[` + poses.join(",") + "]}]"
}

expect older_save(latest: "corner_400.100.0", is_from_link: true)
  == `{"latest":[["corner",{"poses":[{"x":400,"y":100,"angle":0}]}]],"best":[],`
    + `"latest_from_link":["corner"]}`

// How far a generated test moves a pose, in centimeters or degrees.
pub type Wobble = Int where -25 <= it <= 25

// Each of these earns three stars. The Corner's scores 5,389.
pub const fine_sofa = "/?plan=corner_367.100.0_410.153.40_441.182.64_480.209.90"
pub const fine_squeeze = "/?plan=squeeze_439.123.10_453.164.33_464.198.57_480.222.90"

pub const fine_dogleg =
  "/?plan=dogleg_232.100.2_272.133.48_320.156.91_320.293.91_349.325.49_376.380.0"

pub const fine_landing = "/?plan=landing_405.170.0_458.230.70_469.245.103_432.277.146_404.310.180"

// This is the route of `fine_sofa`, in a hallway that's just like The Corner.
pub const fine_hallway = "/?plan=hallway-100-100-100_367.100.0_410.153.40_441.182.64_480.209.90"

// This scores 4,500, which is The Corner's first goal.
pub const just_one_star = "/?plan=corner_410.100.0_456.122.45_480.170.90"

// These are better than the first routes, and have as many poses.
pub const friends_sofa = "/?plan=corner_372.100.0_422.158.45_480.208.90"
pub const friends_squeeze = "/?plan=squeeze_404.116.8_435.156.45_480.184.90"
pub const friends_hallway = "/?plan=hallway-100-80-120_405.100.0_428.153.31_480.206.90"

// These have Your Hallway's first route, and first halls that trim the block.
pub const narrow_hallway = "/?plan=hallway-90-76-120_430.100.0_470.110.45_480.150.90"
pub const narrowest_hallway = "/?plan=hallway-60-60-60_430.100.0_470.110.45_480.150.90"

// At the lineup, this has an arm hooked over The Squeeze's inner corner.
pub const hooked_sofa = "/?plan=squeeze_453.100.0_470.175.35_480.228.90"

// The corner cuts these blocks in two. The halves have 2,131 cells each, and the back one is the
// sofa. The uneven pieces have 1,742 and 2,396, and the front one is.
pub const two_halves = "/?plan=corner_330.100.0_390.190.45_480.250.90"
pub const two_uneven_pieces = "/?plan=corner_350.100.0_404.204.45_480.270.90"
pub const trimmed_pieces = "/?plan=hallway-90-76-120_330.100.0_390.190.45_480.250.90"

// A piece breaks away from this block, and is all shaved off later.
pub const piece_shaved_later = "/?plan=dogleg_290.100.0_320.350.70_350.380.0"

// These go through a wall.
pub const nothing_left = "/?plan=corner_0.0.-270"
pub const trimmed_and_nothing_left = "/?plan=hallway-90-76-120_0.0.-270"
