test "a fee starts after its free months" {
  fee = Line { side: :a, name: "Support", price: 500, billing: :yearly, free_months: 12 }
  expect fee.cost_over(12) == 0
  expect fee.cost_over(13) == 500
  expect fee.cost_over(36) == 1000
}

test "free months never hide a one-time price" {
  expect Line { side: :a, name: "Setup", price: 500, free_months: 12 }.cost_over(6) == 500
}

test "a saved estimate that's free or upside down can't be read" {
  expect json.try_decode<Estimate>(`{"low":1,"high":1}`) == Estimate { low: 1, high: 1 }
  expect json.try_decode<Estimate>(`{"low":0,"high":5}`) is none
  expect json.try_decode<Estimate>(`{"low":6,"high":5}`) is none
}

fn fee(price: Price, billing: Billing, free_months: FreeMonths, rise: Rise) -> Line {
  Line { side: :a, name: "Fee", price, billing, free_months, rise }
}

test "a fee rises at months 13, 25 and so on, once its first bill is past" {
  expect fee(1_050_00, :monthly, 0, 5).cost_over(12) == 12_600_00
  expect fee(1_050_00, :monthly, 0, 5).cost_over(13) == 13_702_50
  expect fee(1_050_00, :monthly, 0, 5).cost_over(36) == 39_721_56
  expect fee(-1_050_00, :monthly, 0, 5).cost_over(36) == -39_721_56
  expect fee(5_400_00, :yearly, 12, 5).cost_over(36) == 11_070_00
  expect fee(100_00, :monthly, 3, 2.5).cost_over(36) == 3_390_72
}

test "no bill begins after a stop, and each has the price of its first month" {
  stopping = Line { ..fee(300_00, :quarterly, 2, 10), stop: 16 }
  expect [2, 3, 6, 9, 12, 14, 15, 36].map(term => stopping.cost_over(term) / 100)
    == [0, 300, 600, 900, 1_200, 1_200, 1_530, 1_530]
}
