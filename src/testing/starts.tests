// The records that scenes start from. Each `with_` function adds to the one above it.
import ./requests { line, new_employee, new_fund, pay_run, payslip, receipt, send_back }
import ./scene { admin, with_server }

// ## Rules

pub const yearly_cap: Str = """
  \{"rate_percent": 12, "eligible_kinds": ["ordinary", "bonus"], "excluded_kinds": ["overtime"],
   "cap": \{"amount": 10000, "per": "financial_year"},
   "deadline": \{"days": 7, "counting": "business_days", "after": "pay_day"}}
  """

pub const monthly_cap: Str = """
  \{"rate_percent": 12, "eligible_kinds": ["ordinary"], "excluded_kinds": ["overtime"],
   "cap": \{"amount": 5000, "per": "month"},
   "deadline": \{"days": 7, "counting": "calendar_days", "after": "pay_day"},
   "after_tax_deadline": \{"days": 28, "counting": "calendar_days", "after": "month_end"}}
  """

pub const no_cap: Str = """
  \{"rate_percent": 12, "eligible_kinds": ["ordinary", "bonus"],
   "deadline": \{"days": 7, "counting": "calendar_days", "after": "pay_day"}}
  """

// Funds 1 and 2 are called A and B, and the rules start on 1 July 2026.
pub fn with_rules(rules: Str = yearly_cap, scene: fn()) {
  with_server(() => {
    expect (new_fund("A"), new_fund("B")) == (1, 2)
    expect admin().put("/rules/2026-07-01", rules).status() == 204
    scene()
  })
}

// ## Workers

pub const ann = 1
pub const bob = 2
pub const cy = 3

// Ann, Bob and Cy are at fund A.
pub fn with_workers(rules: Str = yearly_cap, scene: fn()) {
  with_rules(rules, () => {
    expect ["Ann", "Bob", "Cy"].map(name => new_employee(name, 1)) == [ann, bob, cy]
    scene()
  })
}

// ## July's pay

// Ann is owed $360 and $200 of sacrifice, and Bob $240. That's $800 in all.
pub fn july_payslips() -> List<Text> { [payslip(ann, 3000, sacrifice: 200), payslip(bob, 2000)] }

// Pay run 1, "July", is on 8 July. There are no receipts.
pub fn with_july(rules: Str = no_cap, payslips: List<Text> = july_payslips(), scene: fn()) {
  with_workers(rules, () => {
    expect pay_run("July", "2026-07-08", payslips).int_at("id") == 1
    scene()
  })
}

// Ann is owed just $360, and Bob $240. Receipt 1 has $360 for Ann, which came back, and $204 for
// Bob.
pub fn with_a_return(scene: fn()) {
  with_july(monthly_cap, [payslip(ann, 3000), payslip(bob, 2000)], () => {
    expect receipt("W-1", "2026-07-10", [line(ann, 360), line(bob, 204)]).int_at("id") == 1
    expect send_back(1, 1).status() == 204
    scene()
  })
}
