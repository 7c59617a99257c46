test "the cabinet keeps the first line that earned each town's best saving" {
  var cabinet = Cabinet {}
  for (minutes_saved, line) in [(40, "good"), (81, "best"), (81, "tied"), (5, "worse")] {
    cabinet.enter("hubbub", Best { minutes_saved, line })
  }

  cabinet.enter("frostwick", Best { minutes_saved: 0, line: "useless" })
  expect cabinet.bests.get("hubbub") == Best { minutes_saved: 81, line: "best" }
  expect cabinet.bests.get("frostwick") is none
  expect (cabinet.minutes_saved("hubbub"), cabinet.minutes_saved("frostwick")) == (81, 0)
}
