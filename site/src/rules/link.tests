test "a plan is read back from its code" (plan: Plan) { expect decode(encode(plan)) == plan }

test "a damaged code is refused" {
  code = each(
    "",
    "corner",
    "corner_",
    "attic_1.2.3",
    "corner_1.2",
    "corner_1.2.3.4",
    "corner_641.2.3",
    "corner_1.2.x",
    "corner-100-80-120_1.2.3",
    "hallway_1.2.3",
    "hallway-100-80-120-60_1.2.3",
    "hallway-100-x-120_1.2.3",
  )
  expect decode(code) is none
}

expect decode("corner" + "_1.2.-3".repeat(9)) is not none
expect decode("corner" + "_1.2.-3".repeat(10)) is none
