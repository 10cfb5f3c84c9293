// How the verdict depends on the length of the contract.
import ./billing { Term }
import ./sheet { Sheet }
import ./verdict { Verdict, judge }

// A run of contract terms that all have one verdict.
pub data Stretch { key first: Term, last: Term, verdict: Verdict }

pub fn Stretch.months_from(self, term: Term) -> Int { (term.clamp(@first, @last) - term).abs() }

pub fn stretches(sheet: Sheet, longest: Term) -> List<Stretch> {
  var found = List<Stretch>()
  for term in 1..=longest {
    verdict = judge(sheet, term)
    if found.last()?.verdict == verdict {
      found[found.size - 1].last = term
    } else {
      found.push(Stretch { first: term, last: term, verdict })
    }
  }

  found
}
