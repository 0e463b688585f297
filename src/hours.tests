import ./samples { local, weekly }

test "every time of day reads back as it's written" {
  for minutes in 0..=24 * 60 {
    expect ClockTime.read("{ClockTime { minutes }}") == ClockTime { minutes }
  }

  expect ClockTime.read("09:05") == ClockTime { minutes: 545 }
}

test "a time of day has two digits for its hour and two for its minute" {
  expect ClockTime.read(
    each("", ":", "9:00", "09:0", "0900", "009:00", "09:00:00", "+9:00", " 9:00", "09:60", "24:01")
  ) is none
}

test "a call may begin from the start of a span until just before its end" {
  hours = [weekly(:mon, 10, 12)]
  expect first_moment(hours, local(1, "09:00")) == local(1, "10:00")
  for at in [local(1, "10:00"), local(1, "12:00") - 1us] { expect first_moment(hours, at) == at }
  expect first_moment(hours, local(1, "12:00")) == local(8, "10:00")
  expect first_moment([], local(7, "03:00")) == local(7, "03:00")
}

test "spans may overlap, come in any order, and meet at the end of the week" {
  hours = [weekly(:sun, 22, 24), weekly(:wed, 11, 15), weekly(:wed, 9, 12), weekly(:mon, 0, 1)]
  expect first_moment(hours, local(1, "01:00")) == local(3, "09:00")
  expect first_moment(hours, local(3, "15:00")) == local(7, "22:00")
  for at in [local(3, "12:00"), local(8, "00:00") - 1us, local(8, "00:00")] {
    expect first_moment(hours, at) == at
  }
}
