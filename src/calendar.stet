// Australian reporting periods, and the day that a contribution falls due.
import json { Json }
import sql
import time { Date, YearMonth }

// The range catches a mistyped year, and leaves room to count to any deadline.
pub type Day = Date where 1990 <= it.year <= 2999

// Both ends are included.
pub data Days { from: Day, to: Day } where from <= to
pub Days is Json

pub fn Days.has(self, day: Date) -> Bool { @from <= day <= @to }

// ## Periods

pub table Span   | months: Int {
  month          | 1
  quarter        | 3
  financial_year | 12
}

pub Span is Json
pub Span is sql.Row

// A period is known by its first month, counted from January of the year 0. Every kind of period
// begins afresh on 1 July.
pub fn Span.period_of(self, day: Date) -> Int {
  month = day.year * 12 + day.month - 1
  month - (month - 6).floor_mod(@months)
}

pub spec fn in_same_period(span: Span, a: Date, b: Date) -> Bool {
  match span {
    :month => a.year == b.year and a.month == b.month
    :quarter => a.year == b.year and (a.month - 1) / 3 == (b.month - 1) / 3
    :financial_year => year_ending_june(a) == year_ending_june(b)
  }
}

spec fn year_ending_june(day: Date) -> Int {
  if day.month >= 7 { day.year + 1 } else { day.year }
}

pub proof fn periods_follow_the_calendar(span: Span, a: Date, b: Date) {
  claim (span.period_of(a) == span.period_of(b)) == in_same_period(span, a, b)
}

pub fn Span.first_day(self, period: Int) -> Date { nth_month(period).first_day() }
pub fn Span.last_day(self, period: Int) -> Date { nth_month(period + @months - 1).last_day() }

fn nth_month(n: Int) -> YearMonth { YearMonth { year: n / 12, month: n % 12 + 1 } }

// ## Deadlines

pub type DayCount = Int where 0 <= it <= 366

pub type Counting = calendar_days | business_days
pub Counting is Json
pub Counting is sql.Row

pub type Anchor = pay_day | month_end | quarter_end
pub Anchor is Json
pub Anchor is sql.Row

// For example, 7 business days after pay day, or 28 calendar days after the quarter's end.
pub data Deadline {
  days: DayCount,
  counting: Counting,
  after: Anchor,
  moves_to_business_day: Bool = false,  // If it falls on a weekend or a holiday, it's the next one.
}

pub Deadline is Json

pub Deadline is sql.Row {
  days as "deadline_days"
  counting as "deadline_counting"
  after as "deadline_after"
}

// Each is a `Date.day_number`.
pub type Holidays = Set<Int>

// The last day on which a contribution for this pay day is on time.
pub fn Deadline.due_on(self, pay_day: Day, holidays: Holidays) -> Date {
  start = match @after {
    :pay_day => pay_day.day_number()
    :month_end => Span.month.last_day(Span.month.period_of(pay_day)).day_number()
    :quarter_end => Span.quarter.last_day(Span.quarter.period_of(pay_day)).day_number()
  }

  due = match @counting {
    :calendar_days => start + @days
    :business_days => plus_business_days(start, @days, holidays)
  }

  must_move = @moves_to_business_day and not is_business_day(due, holidays)
  Date.from_day_number(if must_move { plus_business_days(due, 1, holidays) } else { due })
}

// Day 0 was a Thursday.
fn is_business_day(day: Int, holidays: Holidays) -> Bool {
  day.floor_mod(7) is not (2 | 3) and not holidays.has(day)
}

fn plus_business_days(start: Int, days: DayCount, holidays: Holidays) -> Int {
  var day = start, left = Int(days)
  while left > 0 {
    day += 1
    if is_business_day(day, holidays) { left -= 1 }
  }

  day
}
