import ../rules/helpers { fitted, stored, wheel }
import ../rules/tire { Work }

test "a row gives the measured tread, and remarks on any work since" {
  work = Work { kind: :regrooved, tread: 6.5 }
  row = row_for(Tire { ..fitted("T1 1L", "A1", 3.5), work, note: "Cut sidewall" })
  expect row.tread == 3.5 and row.remarks == "Regrooved to 6.5 mm. Cut sidewall"
}

test "a row's status follows its place" {
  lost = Tire { ..stored("M1", 9.0), place: :missing(wheel("T1 1R")) }
  rows = [fitted("T1 1L", "A1", 9.0), stored("S1", 9.0), lost].map(row_for)
  expect rows.map(row => row.status) == ["Fitted", "In the store", "Unaccounted for"]
}
