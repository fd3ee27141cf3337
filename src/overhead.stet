// Overhead is the percentage that an institution adds to its costs, under its own rules.
import json { Json }
import sql { Row }
import ./values { Cents }

pub type Category =
  | salary
  | benefits
  | equipment
  | travel
  | supplies
  | tuition
  | participant_support
  | other

pub Category is Json
pub Category is Row

pub type Hundredths = Decimal(2)
pub type Percent = Hundredths where 0 <= it <= 300

pub data Rules is Json, Row {
  rate_percent: Percent,
  excluded_categories: Set<Category> = Set(),
  // While it leads, only this much of each subcontract bears overhead. With none, all of it does.
  subcontract_cap_cents: Cents? = none,
}

pub fn Rules.covers(self, category: Category) -> Bool { not @excluded_categories.has(category) }

// Returns the part of one subcontract that bears the lead's overhead.
pub fn Rules.covered_part(self, subcontract_cents: Int) -> Int {
  claim result <= subcontract_cents
  claim if @subcontract_cap_cents is some(cap) { result <= cap }
  claim result == subcontract_cents or (@subcontract_cap_cents is some(cap) and result == cap)

  cap = @subcontract_cap_cents else return subcontract_cents
  min(subcontract_cents, cap)
}

// Returns the overhead on all of an institution's covered costs, so that it's rounded only once.
pub fn Rules.charge(self, base_cents: Int) -> Int {
  require base_cents >= 0

  // It's the nearest cent, and half a cent rounds up.
  claim -5_000 < result * 10_000 - base_cents * @rate_percent.units <= 5_000
  claim result >= 0

  base_cents.mul_div(@rate_percent.units, 10_000, :half_up)
    else panic("a proposal's limits keep its overhead within an Int")
}
