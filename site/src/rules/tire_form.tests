import ./helpers { fitted }

test "a record comes through its form unchanged" {
  tire = Tire {
    ..fitted("T1 1L", "A1", 3.0),
    work: Work { kind: :retreaded, tread: 14.0 },
    note: "Hot cap",
  }

  expect TireForm.of(tire).read() == tire
}

test "work needs the tread that it left" {
  form = TireForm { ..TireForm.of(fitted("T1 1L", "A1", 3.0)), work: :regrooved }
  expect form.read() fails Mistake.work_tread
}
