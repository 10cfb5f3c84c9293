// How the verdict depends on the length of the contract.
import ./billing { Term }
import ./sheet { Sheet }
import ./verdict { Verdict, judge, verdicts_up_to }

// A run of contract terms that all have one verdict.
pub data Stretch { key first: Term, last: Term, verdict: Verdict }

pub fn Stretch.months_from(self, term: Term) -> Int { (term.clamp(@first, @last) - term).abs() }

// Whether each stretch starts as the one before it ends, and at a change of verdict.
spec fn are_in_step(runs: [Stretch]) -> Bool {
  every at in 1..runs.size {
    runs[at].first == runs[at - 1].last + 1 and runs[at].verdict != runs[at - 1].verdict
  }
}

pub spec fn is_true_of(sheet: Sheet, run: Stretch) -> Bool {
  run.first <= run.last and every term: Term {
    if run.first <= term <= run.last and judge(sheet, term) returns verdict {
      verdict == run.verdict
    }
  }
}

pub fn stretches(sheet: Sheet, longest: Term) -> List<Stretch> {
  // Each term is in exactly one stretch, which has that term's own verdict.
  claim result.size > 0 and result[0].first == 1 and result[result.size - 1].last == longest
  claim are_in_step(result)
  claim every run in result { is_true_of(sheet, run) }

  var found = List<Stretch>()
  verdicts = verdicts_up_to(sheet, longest)
  for term in 1..=longest {
    verdict = verdicts[term - 1]
    if found.last()?.verdict == verdict {
      found[found.size - 1].last = term
    } else {
      found.push(Stretch { first: term, last: term, verdict })
    }
  }

  found
}
