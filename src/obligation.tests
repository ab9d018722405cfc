import ./testing/samples { on }

fn pay(day: Str, eligible: Money, cap: Cap?, rate: Percent = 12) -> Pay {
  Pay { paid_on: on(day), eligible, rate, cap }
}

const yearly = Cap { amount: 1000, per: :financial_year }
const quarterly = Cap { amount: 1000, per: :quarter }

test "a cap that falls partway through a payslip counts just the part below it" {
  pays = ["2026-07-01", "2026-12-01", "2027-06-30", "2027-07-01"].map(day => pay(day, 700, yearly))
  expect assess(pays) == [
    Obligation { running: 700, counted: 700, owed: 84 },
    Obligation { running: 1400, counted: 300, owed: 36 },
    Obligation { running: 2100, counted: 0, owed: 0 },
    Obligation { running: 700, counted: 700, owed: 84 },
  ]
}

test "a quarterly cap begins again each quarter, and is shared by payslips on one day" {
  pays = ["2025-09-30", "2025-09-30", "2025-10-01"].map(day => pay(day, 1000, quarterly))
  expect assess(pays).map(each => each.owed) == [120, 0, 120]
}

test "a new cap takes account of what was earned before it began" {
  pays = [pay("2026-07-01", 600, quarterly), pay("2026-10-01", 600, yearly, rate: 10)]
  expect assess(pays)[1] == Obligation { running: 1200, counted: 400, owed: 40 }
}

test "without a cap everything counts" {
  expect assess([pay("2026-07-01", 1_000_000, none)])[0].owed == 120_000
  expect assess([]).is_empty()
}
