// Puts candidates in the order that they're shown in.
import ../bridge { Candidate }

pub spec fn are_different_words(found: [Candidate]) -> Bool {
  every j, one in found {
    every i in 0..j { found[i].route.end() != one.route.end() }
  }
}

pub spec fn has_uncertain_last(found: [Candidate]) -> Bool {
  every j, later in found {
    every i in 0..j {
      found[i].verdict() != :uncertain or later.verdict() == :uncertain
    }
  }
}

// Uncertain words come last, however short their routes. Ties go to the approved route, then to the
// one that drifts less, and then to the older sense.
pub fn ranked(found: [Candidate]) -> List<Candidate> {
  claim is_permutation(result, found)
  claim if are_different_words(found) { are_different_words(result) }
  claim has_uncertain_last(result)
  claim every i in 1..result.size {
    (result[i - 1].verdict() != :uncertain and result[i].verdict() == :uncertain)
      or result[i - 1].length() < result[i].length()
      or (result[i - 1].length() == result[i].length()
        and result[i - 1].support() >= result[i].support())
  }

  found.sorted_by(one => {
    (
      one.verdict() == :uncertain,
      one.length(),
      -one.support(),
      one.route.course().is_unapproved,
      one.route.drift(),
      one.route.end(),
    )
  })
}
