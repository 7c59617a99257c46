import ./towns { Fixture }

expect list(["Ada", "Bo", "Cleo"]) == "Ada, Bo and Cleo"
expect list(["Ada", "Bo", "Cleo", "Dev"]) == "Ada, Bo and 2 others"
expect average(853, 20) == "42.7" and average(964, 31) == "31.1" and average(10, 3) == "3.3"
expect verdict(-1) == "Own goal. The town loses 1 minute a night."

expect new_best(Fixture.hubbub.town(), 1)
  == "Your line in Hubbub saved 1 minute, and is your new best."

test "a switch names only the streets that are new to the driver" {
  switch = Switch { driver: 1, old_route: [0, 4, 3], minutes_before: 37, minutes_after: 36 }
  expect switched(Fixture.little_braess.town(), switch, [0, 1])
    == "Bo spots a quicker way by North Avenue: 37 → 36 min."
}
