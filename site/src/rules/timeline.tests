import ./quote { Estimate }
import ./samples { roof_with_upkeep, warranty }

test "a monthly fee wins a short contract and loses a long one" {
  expect stretches(roof_with_upkeep(Estimate { low: 500_00, high: 2_000_00 }), 60) == [
    Stretch { first: 1, last: 14, verdict: :winner(:b) },
    Stretch { first: 15, last: 30, verdict: :overlap },
    Stretch { first: 31, last: 60, verdict: :winner(:a) },
  ]
}

test "each term is judged with its own gaps" {
  expect stretches(warranty(12), 120) == [
    Stretch { first: 1, last: 19, verdict: :winner(:b) },
    Stretch { first: 20, last: 120, verdict: :overlap },
  ]

  estimate = Estimate { low: 100_00, high: 200_00, billing: :monthly }
  expect stretches(warranty(12, estimate: estimate), 120) == [
    Stretch { first: 1, last: 25, verdict: :winner(:b) },
    Stretch { first: 26, last: 52, verdict: :overlap },
    Stretch { first: 53, last: 120, verdict: :winner(:a) },
  ]
}
