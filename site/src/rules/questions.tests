import ./answers { line_for }
import ./billing { Term }
import ./example
import ./samples { Entry, generated, roof, roof_with_upkeep }

fn topics(sheet: Sheet) -> List<Text> {
  rank_questions(sheet).map(question => {
    topic = match question.subject {
      :gap(gap) => gap.need.name
      :extra(line, _) => line.name
      :term(run) => "{run.first} to {run.last} months"
    }

    "{question.weight.name}: {topic}"
  })
}

test "what could settle it comes first, and then the wider estimates" {
  expect topics(example.office()) == [
    "decisive: Off-site backup",
    "new_deal: 25 to 27 months",
    "narrowing: Data migration",
    "narrowing: Meeting room video",
    "narrowing: Staff training",
  ]
}

test "an unpriced gap comes first, unless its vendor has lost anyway" {
  var sheet = roof()
  expect topics(sheet) == ["blocking: Upkeep", "long_shot: 1 to 9 months"]
  sheet.term = 9
  expect topics(sheet).is_empty() and topics(Sheet()).is_empty()
}

test "a line that covers no need is asked about only if dropping it matters" {
  var sheet = roof_with_upkeep(Estimate { low: 3_000_00, high: 3_100_00 })
  sheet.save_line(Line { side: :b, name: "Weathervane", price: 900_00 })
  sheet.save_line(Line { side: :b, name: "Parking", price: 20_00 })
  expect topics(sheet) == ["new_deal: Weathervane", "new_deal: 1 to 30 months", "long_shot: Upkeep"]
}

test "entering a firm price gives the verdict that its question promised" (
  term: Term,
  entries: List<Entry>,
) {
  sheet = generated(term, entries)
  for question in rank_questions(sheet) {
    :gap(gap) = question.subject else continue
    for limit in [gap.tipping.wins_below else 0, gap.tipping.loses_above else 0] {
      for price in limit - 1..=limit + 1 {
        var answered = copy sheet
        answered.save_line(Line { ..line_for(gap.side, gap.need, gap.months, gap.billing), price })

        // A discount isn't a price for the need, so it leaves the question open.
        expect answered.is_gap(gap.side, gap.need, term) == (price < 0)
        if price < 0 { continue }
        verdict = judge(answered, term)
        expect (verdict == :winner(gap.side)) == gap.tipping.wins_at(price)
        expect (verdict == :winner(gap.side.other())) == gap.tipping.loses_at(price)
      }
    }
  }
}

test "a question is decisive even if it can only settle it one way" {
  sheet = roof_with_upkeep(Estimate { low: 1_000_00, high: 2_600_00 })
  expect topics(sheet) == ["decisive: Upkeep", "new_deal: 37 to 120 months"]
}

test "the winner's largest high estimate is the likeliest to upset the verdict" {
  var sheet = roof_with_upkeep(Estimate { low: 200_00, high: 300_00 })
  skip_hire = sheet.add_need("Skip hire")
  sheet.set_estimate(:a, skip_hire, Estimate { low: 10_00, high: 500_00 })
  expect topics(sheet) == ["long_shot: Skip hire", "long_shot: Upkeep"]
}
