import ./samples { local, weekly }

test "a call is within reach if the wait after the drive is an hour at most" {
  stop = Stop { area: area.key("Paarl"), hours: [weekly(:mon, 11, 12)], has_pour: false }
  for (early, is_within_reach) in [(0s, true), (1us, false)] {
    now = local(1, "09:00") - early
    expect start(now, area.key("Wellington"), now).timing(stop)
      == Timing { begins_at: local(1, "11:00"), needs_drive: true, is_within_reach }
  }
}
