test "a fee starts after its free months" {
  fee = Line { side: :a, name: "Support", price: 500, billing: :yearly, free_months: 12 }
  expect fee.cost_over(12) == 0
  expect fee.cost_over(13) == 500
  expect fee.cost_over(36) == 1000
}

test "free months never hide a one-time price" {
  expect Line { side: :a, name: "Setup", price: 500, free_months: 12 }.cost_over(6) == 500
}

test "a saved estimate that's free or upside down can't be read" {
  expect json.try_decode<Estimate>(`{"low":1,"high":1}`) == Estimate { low: 1, high: 1 }
  expect json.try_decode<Estimate>(`{"low":0,"high":5}`) is none
  expect json.try_decode<Estimate>(`{"low":6,"high":5}`) is none
}
