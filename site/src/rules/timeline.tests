import ./quote { Estimate }
import ./samples { roof_with_upkeep }

test "a monthly fee wins a short contract and loses a long one" {
  expect stretches(roof_with_upkeep(Estimate { low: 500_00, high: 2_000_00 }), 60) == [
    Stretch { first: 1, last: 14, verdict: :winner(:b) },
    Stretch { first: 15, last: 30, verdict: :overlap },
    Stretch { first: 31, last: 60, verdict: :winner(:a) },
  ]
}
