// Finds the routes that contradict a candidate's.
import ../chain { Chain }
import ../network { Network, Search, Visit }
import ./routes { arrive_at }

// They have different verdicts, and neither is uncertain. A pending link can't cast doubt on a
// route that's approved.
pub spec fn disputes(other: Chain, route: Chain) -> Bool {
  other.verdict() != route.verdict()
    and other.verdict() != :uncertain
    and route.verdict() != :uncertain
    and (route.course().is_unapproved or not other.course().is_unapproved)
}

// One search finds all of an answer's conflicts, and it's thorough for this many steps, which
// take under a second.
pub const max_steps = 24_000_000

// Unless it was cut short, its search has a shortest chain to each sense for each certain verdict.
pub type Check {
  pub readonly search: Search,
  arrivals: Map<Int, List<Visit>>,
  pub readonly is_cut_short: Bool,
}
  claim every sense, visits in @arrivals { arrive_at(@search, visits, sense) }

// The `first` search is usually enough. The order of entry can't decide what's found, even if the
// steps run out.
pub fn check(
  network: Network,
  first: Search,
  source: Int,
  targets: Set<Int>,
  max_links: Int,
  allowance: Int,
) -> Check {
  proved require every visit in first.visits { network.has_chain(source, max_links, visit.steps) }
  claim every visit in result.search.visits { network.has_chain(source, max_links, visit.steps) }

  if not network.drifts_to_an_equal(first, max_links) {
    return Check {
      search: first,
      arrivals: routes.arrivals_at(targets, first),
      is_cut_short: false,
    }
  }

  search = network.in_order_of_senses()
    .search(source, max_links, :thorough_for(allowance), visit => {
      if visit.course.is_certain() { :visit } else { :skip }
    })

  arrivals = routes.arrivals_at(targets, search)
  is_cut_short = search.steps_tried >= allowance
  Check { search, arrivals, is_cut_short }
}

// Returns the shortest chain that the check found to dispute `route`.
pub fn Check.conflict_with(self, route: Chain) -> Chain? {
  claim if result is some(other) {
    other.end() == route.end() and any visit in @search.visits { other.steps == visit.steps }
  }

  claim if result is some(other) { disputes(other, route) }

  shown = route.course()
  if not shown.is_certain() { return none }
  arrivals = try @arrivals.get(route.end())
  rival = try arrivals.first_where(other => {
    other.course.is_certain()
      and other.course.verdict() != shown.verdict()
      and (shown.is_unapproved or not other.course.is_unapproved)
  })

  @search.chain_to(rival)
}
