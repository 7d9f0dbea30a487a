import ./helpers { fitted, stored }

test "a record comes through its form unchanged" {
  tire = Tire {
    ..fitted("T1 1L", "A1", 3.0),
    work: Work { kind: :retreaded, tread: 14.0 },
    note: "Hot cap",
  }

  expect TireForm.of(tire).read() == tire
}

test "any work comes through the form unchanged, and so does the mark" (
  work: Work?,
  new_work: List<NewWork>,
  needs_measuring: Bool,
) {
  tire = Tire { ..stored("A1", 3.0), work, new_work, needs_measuring }
  expect TireForm.of(tire).read() == tire
}

test "work needs the tread that it left" {
  form = TireForm { ..TireForm.of(fitted("T1 1L", "A1", 3.0)), work: :regrooved }
  expect form.read() fails Mistake.work_tread
}

const retread = Work { kind: :retreaded, tread: 16.0 }
const regroove = NewWork { work: Work { kind: :regrooved, tread: 6.0 }, timing: :after }
const regroove_row = NewWorkForm { kind: :regrooved, tread: "6.0", timing: :after }

fn unmeasured() -> Tire {
  Tire { ..stored("A1", 3.0), work: retread, new_work: [regroove], needs_measuring: true }
}

test "a tire that needs measuring keeps its tread, its work and its mark until there's news" {
  var form = TireForm.of(unmeasured())
  form.new_work.push(NewWorkForm {})
  expect form.read() == unmeasured()
  form.new_work[0].timing = :before
  expect form.read() == Tire { ..unmeasured(), new_work: [NewWork { ..regroove, timing: :before }] }
}

test "a measurement takes the mark off, and is then the tire's depth whatever work came before" {
  form = TireForm.of(unmeasured())
  expect TireForm { ..form, tread: "3.0" }.read() == stored("A1", 3.0)
  expect TireForm { ..form, tread: "3 mm" }.read() fails Mistake.tread
  expect TireForm { ..form, tread: "2.0", new_work: form.new_work + [regroove_row] }.read()
    == Tire { ..stored("A1", 2.0), new_work: [regroove] }
}

test "new work takes the mark off, even if it's the same as the last" {
  form = TireForm.of(unmeasured())
  worked_on = Tire { ..unmeasured(), needs_measuring: false }
  expect TireForm { ..form, work: :retreaded, work_tread: "16.0" }.read() == worked_on
  expect TireForm { ..form, new_work: form.new_work + [regroove_row] }.read()
    == Tire { ..worked_on, new_work: [regroove, regroove] }
}
