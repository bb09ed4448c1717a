import ./widths { first_widths }

test "the last six are listed, newest first and each once" {
  var recent = Recent()
  for door in [60, 62, 64, 66, 62, 68, 70, 72, 72] {
    recent.put_first(first_widths.setting(:door, door))
  }

  expect recent.newest_first.map(it => Int(it.door)) == [72, 70, 68, 62, 66, 64]
}
