test "each limit is set by itself, from what a tread or an odometer field takes" {
  var limits = Limits {}
  for index, typed in ["1,6", " 0 ", "40", "2.5", "12 500"] { limits.set(Limit.all[index], typed) }

  expect limits == Limits { steer: 1.6, drive: 0.0, trailing: 40.0, twins: 2.5, look_ahead: 12_500 }
  expect Limit.all.map(limit => limits.shown(limit)) == ["1.6", "0.0", "40.0", "2.5", "12,500"]
  expect Axle.all.map(axle => "{axle.code} {limits.minimum(axle)}")
    == ["S2 1.6", "D4 0.0", "D2 0.0", "T2 40.0", "T4 40.0"]
}

test "anything else is refused, and changes nothing" {
  var limits = Limits {}
  for limit in Limit.all {
    for typed in ["", " ", "abc", "-1", "40.1", "1.25", "10000000"] {
      expect limits.set(limit, typed) fails Unreadable {}
    }
  }

  expect limits == Limits {}
}
