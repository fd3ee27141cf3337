test "overhead is rounded to the nearest cent, and half a cent goes up" {
  expect Rules { rate_percent: 54.5 }.charge(10_000_000) == 5_450_000
  expect Rules { rate_percent: 50 }.charge(1) == 1
  expect Rules { rate_percent: 49.99 }.charge(1) == 0
  expect Rules { rate_percent: 0 }.charge(999) == 0
}

test "a base whose product with the rate is past 64 bits is still exact" {
  expect Rules { rate_percent: 300 }.charge(2_000_000_000_000_001) == 6_000_000_000_000_003
}

test "a subcontract is covered up to the cap, or in full if there's none" {
  capped = Rules { rate_percent: 50, subcontract_cap_cents: 2_500 }
  expect [2_499, 2_500, 2_501].map(cents => capped.covered_part(cents)) == [2_499, 2_500, 2_500]
  expect Rules { rate_percent: 50, subcontract_cap_cents: 0 }.covered_part(2_501) == 0
  expect Rules { rate_percent: 50 }.covered_part(2_501) == 2_501
}

test "a category is covered unless it's excluded" {
  rules = Rules { rate_percent: 50, excluded_categories: Set.of([Category.equipment]) }
  category = each(Category.all)
  expect rules.covers(category) == (category != :equipment)
}
