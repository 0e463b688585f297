test "every time of day reads back as it's written" {
  for minutes in 0..=24 * 60 {
    expect ClockTime.read("{ClockTime { minutes }}") == ClockTime { minutes }
  }

  expect ClockTime.read("09:05") == ClockTime { minutes: 545 }
}

test "a time of day has two digits for its hour and two for its minute" {
  expect ClockTime.read(
    each("", ":", "9:00", "09:0", "0900", "009:00", "09:00:00", "+9:00", " 9:00", "09:60", "24:01")
  ) is none
}
