import ./testing/samples { on }

// $100 is owed for each of two pay days, and is due a week later.
fn settled(payments: [Payment]) -> Text {
  var debts: List<Debt> = [
    Debt { pay_day: on("2027-01-01"), due_on: on("2027-01-08"), owed: 100 },
    Debt { pay_day: on("2027-02-01"), due_on: on("2027-02-08"), owed: 100 },
  ]
  left_over = settle(edit debts, payments)
  parts = debts.map(debt => "{debt.on_time} + {debt.late} late")
  "{parts.join(", ")}, {left_over} over".replace(".00", "")
}

fn paid(day: Str, amount: Amount, returned: Amount = 0, for_day: Str? = none) -> Payment {
  for_pay_days = for_day.map(named => Days { from: on(named), to: on(named) })
  Payment { received_on: on(day), amount, returned, for_pay_days }
}

test "a payment is on time on the day that it's due, and late on the next" {
  expect settled([paid("2027-01-08", 60), paid("2027-01-09", 30)])
    == "60 + 30 late, 0 + 0 late, 0 over"
}

test "an overpayment is held for the next row, and the rest is left over" {
  expect settled([paid("2027-01-02", 250)]) == "100 + 0 late, 100 + 0 late, 50 over"
}

test "a payment that names no pay day goes to the oldest debt" {
  expect settled([paid("2027-02-02", 100)]) == "0 + 100 late, 0 + 0 late, 0 over"
}

test "a payment goes to the pay day that it names, and only its surplus to an older debt" {
  expect settled([paid("2027-02-02", 130, for_day: "2027-02-01")])
    == "0 + 30 late, 100 + 0 late, 0 over"
}

test "what was returned is unpaid, so paying it again is late" {
  expect settled([paid("2027-01-02", 100, returned: 100)]) == "0 + 0 late, 0 + 0 late, 0 over"
  expect settled([paid("2027-01-02", 100, returned: 40), paid("2027-01-20", 40)])
    == "60 + 40 late, 0 + 0 late, 0 over"
}
