// Chooses the route that a candidate is shown with, among those that a search found.
import ../chain { Chain }
import ../links { Link }
import ../network { Search, Visit }

// The route runs from `source` to `target` along at most `max_links` of these links, and never
// comes to a sense twice.
pub spec fn is_route(
  route: Chain,
  source: Int,
  target: Int,
  links: [Link],
  max_links: Int,
) -> Bool {
  route.start() == source
    and route.end() == target
    and route.steps.size <= max_links
    and chain.never_returns(route.steps)
    and every step in route.steps { links.has(step.link) }
}

pub spec fn arrive_at(search: Search, visits: [Visit], target: Int) -> Bool {
  every visit in visits { search.visits.has(visit) and visit.step.end() == target }
}

// Returns each target's visits, shortest first.
pub fn arrivals_at(targets: Set<Int>, search: Search) -> Map<Int, List<Visit>> {
  claim every sense, visits in result { targets.has(sense) and arrive_at(search, visits, sense) }

  var arrivals = Map<Int, List<Visit>>()
  for visit in search.visits {
    invariant every sense, visits in arrivals {
      targets.has(sense) and arrive_at(search, visits, sense)
    }

    sense = visit.step.end()
    if targets.has(sense) { arrivals.get_or_insert(sense, []).push(visit) }
  }

  arrivals
}

// Returns the route to show among those that arrive at `target`.
pub fn best(search: Search, target: Int, arrivals: [Visit]) -> Chain {
  proved require arrive_at(search, arrivals, target)
  claim any visit in arrivals { result.steps == visit.steps }

  // If equally good routes disagree, the one that admits to drift is the safer one to show.
  best_first = arrivals.sorted_by(visit => (weakness(visit), not visit.course.has_drifted()))
  search.chain_to(best_first[0])
}

// Approved links count first, so that a pending one can't change what they say. An uncertain route
// says nothing about how two senses compare, so any other route is better, however long.
fn weakness(visit: Visit) -> (Bool, Bool, Int) {
  (visit.course.is_unapproved, not visit.course.is_certain(), visit.length)
}
