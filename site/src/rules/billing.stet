// Sums of money, and how often they're paid over a contract.
import json { Json }

pub const max_months = 120

// Just under ten billion, so that no total that a browser could hold will overflow.
pub const max_cents = 999_999_999_999

// A price below zero is a discount.
pub type Price = Int where -max_cents <= it <= max_cents
pub type Term = Int where 1 <= it <= max_months, "A contract runs for 1 to 120 months."
pub type FreeMonths = Int where 0 <= it < max_months, "From 0 to 119 months can be free."

// How much a fee goes up each year, in percent.
pub type Percent = Decimal(2)
pub type Rise = Percent where 0 <= it <= 25

// A run of a contract's months, with both ends included.
pub data Months { first: Term, last: Term } where first <= last

pub fn Months.count(self) -> Term { @last - @first + 1 }

// The rest of the term after this month, if there's any.
pub fn months_after(month: Size, term: Term) -> Months? {
  if month >= term { none } else { Months { first: month + 1, last: term } }
}

pub table Billing | label: Str  | suffix: Str  | period: Int? {
  once            | "One time"  | ""           | none
  monthly         | "Monthly"   | " a month"   | 1
  quarterly       | "Quarterly" | " a quarter" | 3
  yearly          | "Yearly"    | " a year"    | 12
}

Billing is Json

// How many times a price is paid in this many months. A period that has begun is paid in full,
// since taking a share of it would be a guess.
pub fn Billing.payments(self, months: Int) -> Int {
  proved require 0 <= months <= max_months
  claim match @period {
    none => result == 1
    some(period) => (result - 1) * period < months <= result * period
  }

  claim 0 <= result <= max_months and (months == 0 or result >= 1)

  months.ceil_div(@period else return 1)
}

expect Billing.all.map(billing => billing.payments(36)) == [1, 36, 12, 3]
expect Billing.all.map(billing => billing.payments(13)) == [1, 13, 5, 2]
expect Billing.all.map(billing => billing.payments(0)) == [1, 0, 0, 0]

// A price after one rise.
pub fn raised(price: Int, rise: Rise) -> Int {
  // It's the nearest cent, and a half goes away from zero.
  spec excess = result * 10_000 - price * (10_000 + rise.units)
  claim if price >= 0 { -5_000 < excess <= 5_000 } else { -5_000 <= excess < 5_000 }

  half = if price < 0 { -5_000 } else { 5_000 }
  (price * (10_000 + rise.units) + half) / 10_000
}

expect [1_102_50, -1_102_50, 9, 10].map(price => raised(price, 5)) == [1_157_63, -1_157_63, 9, 11]
