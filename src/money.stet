// Australian dollars, exact to the cent.

pub type Aud = Decimal(2)

// A sum of amounts, or a part of one.
pub type Money = Aud where it >= 0

// One amount that a clerk enters. Millions of the largest can be added up without an overflow.
pub type Amount = Aud where 0 <= it <= 1_000_000_000

// What's sent to a fund, or sent back.
pub type Paid = Amount where it > 0

pub type FourPlaces = Decimal(4)
pub type Percent = FourPlaces where 0 <= it <= 100

// The number of a Percent's units in 100%.
const whole = 1_000_000

// Rounds to the nearest cent, and half a cent up.
pub fn share(amount: Money, rate: Percent) -> Money {
  claim is_nearest_cent(result, amount, rate)
  claim result <= amount

  Aud(amount).mul_div(rate.units, whole, :half_up) else panic("a share is at most the whole")
}

pub spec fn is_nearest_cent(part: Aud, amount: Aud, rate: Percent) -> Bool {
  -500_000 < part.units * 1_000_000 - amount.units * rate.units <= 500_000
}

test share {
  1000, 12           => 120
  0.04, 12           => 0
  0.05, 10           => 0.01
  1234.56, 11.5      => 141.97
  1_000_000_000, 100 => 1_000_000_000
}
