import ./testing/samples { on }

const usual = Rules {
  rate_percent: 12,
  eligible_kinds: ["ordinary", "bonus"],
  excluded_kinds: ["overtime"],
  deadline: Deadline { days: 7, counting: :business_days, after: :pay_day },
}

test "only eligible kinds of pay are added up" {
  earnings = [
    Earning { kind: "ordinary", amount: 1000 },
    Earning { kind: "overtime", amount: 200 },
    Earning { kind: "bonus", amount: 30 },
    Earning { kind: "ordinary", amount: 0.04 },
  ]
  expect usual.eligible_part(earnings) == 1030.04
  expect usual.knows("overtime") and not usual.knows("Overtime")
}

fn start_for(day: Str) -> Text? {
  all = ["2026-07-01", "2025-07-01"].map(text => Dated {
    starts_on: on(text),
    rules: Frozen.of(usual),
  })

  in_force(all, on(day)).map(found => "{found.starts_on}")
}

test start_for {
  "2025-06-30" => none
  "2026-06-30" => "2025-07-01"
  "2026-07-01" => "2026-07-01"
}

test "a type with no deadline of its own follows the employer's" {
  own = Deadline { days: 28, counting: :calendar_days, after: :month_end }
  for (given, days) in [
    (Rules { ..usual, sacrifice_deadline: own }, [7, 28, 7]),
    (Rules { ..usual, after_tax_deadline: own }, [7, 7, 28]),
  ] {
    expect Type.all.map(type => Int(given.deadline_for(type).days)) == days
  }
}
