import ./testing/samples { on }

fn period_around(span: Span, day: Str) -> Text {
  period = span.period_of(on(day))
  "{span.first_day(period)} {span.last_day(period)}"
}

test period_around {
  :month, "2028-02-10"          => "2028-02-01 2028-02-29"
  :quarter, "2026-12-31"        => "2026-10-01 2026-12-31"
  :quarter, "2027-01-01"        => "2027-01-01 2027-03-31"
  :financial_year, "2027-06-30" => "2026-07-01 2027-06-30"
  :financial_year, "2027-07-01" => "2027-07-01 2028-06-30"
  :financial_year, "1990-01-01" => "1989-07-01 1990-06-30"
}

fn due(pay_day: Str, days: DayCount, counting: Counting, after: Anchor, moves: Bool) -> Text {
  holidays =
    Set.of(["2026-12-25", "2026-12-28", "2027-01-01"].map(day => Int(on(day).day_number())))
  deadline = Deadline { days, counting, after, moves_to_business_day: moves }
  "{deadline.due_on(on(pay_day), holidays)}"
}

test due {
  "2026-07-01", 7, :business_days, :pay_day, false       => "2026-07-10"
  "2026-07-04", 7, :business_days, :pay_day, false       => "2026-07-14"  // paid on a Saturday
  "2026-12-23", 7, :business_days, :pay_day, false       => "2027-01-06"  // over three holidays
  "2026-07-04", 0, :calendar_days, :pay_day, false       => "2026-07-04"
  "2026-12-18", 7, :calendar_days, :pay_day, true        => "2026-12-29"
  "2026-01-31", 28, :calendar_days, :month_end, false    => "2026-02-28"
  "2023-08-15", 28, :calendar_days, :quarter_end, false  => "2023-10-28"
  "2023-08-15", 28, :calendar_days, :quarter_end, true   => "2023-10-30"
  "2999-12-31", 366, :calendar_days, :quarter_end, false => "3001-01-01"
}

test "a deadline in business days has exactly that many before it" (
  pay_day: Day,
  days: DayCount,
  offsets: List<u8>,
) {
  holidays = Set.of(offsets.map(offset => pay_day.day_number() + Int(offset)))
  deadline = Deadline { days, counting: :business_days, after: :pay_day }
  due_on = deadline.due_on(pay_day, holidays)
  worked = pay_day.through(due_on).filter(day => {
    day > pay_day and day.weekday() <= 5 and not holidays.has(day.day_number())
  })

  expect worked.size == days
  expect due_on == (worked.last() else pay_day)
}
