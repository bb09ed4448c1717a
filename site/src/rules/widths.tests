test "a width is rounded down to an even number, and held within 60 to 150" {
  (cm, width) = each((77, 76), (76, 76), (61, 60), (59, 60), (-3, 60), (151, 150), (999, 150))
  expect first_widths.setting(:first_hall, cm) == exact_widths(width, 80, 120)
}

test "the door is held to the last hall's width, and narrows with it" {
  expect first_widths.setting(:door, 140) == exact_widths(100, 120, 120)
  expect first_widths.setting(:last_hall, 70) == exact_widths(100, 70, 70)
  expect first_widths.setting(:last_hall, 150) == exact_widths(100, 80, 150)
}

test "setting a width to what it is changes nothing" (widths: Widths, opening: Opening) {
  expect widths.setting(opening, widths.at(opening)) == widths
}

test "widths that couldn't be set are refused, in a save too" {
  (first_hall, door, last_hall) = each((91, 80, 120), (58, 60, 60), (100, 122, 120), (100, 80, 152))
  expect exact_widths(first_hall, door, last_hall) is none
  saved = json.fill(`{"first_hall":?,"door":?,"last_hall":?}`, first_hall, door, last_hall)
  expect json.try_decode<Widths>(saved) is none
}

expect json.try_decode<Widths>(`{"first_hall":100,"door":80,"last_hall":120}`) == first_widths
