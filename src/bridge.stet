// Finds the senses that a source sense can be translated by.
import ./chain { Chain, Course }
import ./links { Link }
import ./network { Network, Search, Visit }

pub data Candidate {
  route: Chain,
  // A route that's as good, but has another verdict. The links then contradict each other.
  conflict: Chain?,
}

// Returns a candidate for each of `targets` that's within `max_links` of `source`.
pub fn candidates(
  links: [Link],
  source: Int,
  targets: Set<Int>,
  max_links: Int,
) -> List<Candidate> {
  search = Network(links).search(source, max_links, _ => :visit)
  var arrivals = Map<Int, List<Visit>>()
  for visit in search.visits {
    if targets.has(visit.step.end()) { arrivals.get_or_insert(visit.step.end(), []).push(visit) }
  }

  arrivals.map((_, visits) => {
    // If equally good routes disagree, the one that admits to drift is the safer one to show.
    best_first = visits.sorted_by(visit => (weakness(visit), not has_drifted(visit.course)))
    rival = best_first[1..].first_where(other => weakness(other) == weakness(best_first[0]))
    Candidate {
      route: search.chain_to(best_first[0]),
      conflict: rival.map(other => search.chain_to(other)),
    }
  })
}

// Approved links count first, so that a pending one can't change what they say. An uncertain route
// says nothing about how two senses compare, so any other route is better, however long.
fn weakness(visit: Visit) -> (Bool, Bool, Int) {
  (visit.course.is_unapproved, visit.course.verdict() == :uncertain, visit.length)
}

fn has_drifted(course: Course) -> Bool { course.has_widened or course.has_narrowed }
