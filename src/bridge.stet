// Finds the senses that a source sense can be translated by. The modules in bridge/ choose each
// one's route, check it for conflicts, count its support and rank it.
import ./bridge/conflicts
import ./bridge/ranking { are_different_words, has_uncertain_last, ranked }
import ./bridge/routes { is_route }
import ./bridge/support
import ./chain { Chain, Verdict }
import ./links { Link }
import ./network { Network, followed }

pub type Candidate {
  pub readonly route: Chain,
  // More routes that say the same.
  pub readonly corroboration: List<Chain>,
  // A shortest route that disputes it. The links then contradict each other.
  pub readonly conflict: Chain?,
}
  claim support.supports(@corroboration, @route)
  claim if @conflict is some(other) { conflicts.disputes(other, @route) }

pub fn Candidate.verdict(self) -> Verdict {
  if @conflict is none { @route.verdict() } else { :disputed }
}

pub fn Candidate.length(self) -> Int { @route.steps.size }
pub fn Candidate.support(self) -> Int { 1 + @corroboration.size }

// Each of its routes runs from `source` to its word, along at most `max_links` of these links.
pub spec fn Candidate.is_reached(self, source: Int, links: [Link], max_links: Int) -> Bool {
  target = @route.end()
  is_route(@route, source, target, links, max_links)
    and every other in @corroboration { is_route(other, source, target, links, max_links) }
    and if @conflict is some(other) {
      is_route(other, source, target, links, max_links)
    } else {
      true
    }
}

// If support was cut short, the farther candidates may have more than they show. If the check for
// conflicts was, a candidate may lack its conflict, or have a longer one than it need.
pub data Ranking {
  best_first: List<Candidate>,
  is_support_cut_short: Bool,
  is_conflict_check_cut_short: Bool,
}

// Returns a candidate for each of `targets` that's within `max_links` of `source`.
pub fn candidates(
  links: [Link],
  source: Int,
  targets: Set<Int>,
  max_links: Int,
  include_pending: Bool,
  support_allowance: Int = support.max_steps,
  conflict_allowance: Int = conflicts.max_steps,
) -> Ranking {
  claim every one in result.best_first {
    targets.has(one.route.end())
      and one.is_reached(source, followed(links, include_pending), max_links)
  }

  claim are_different_words(result.best_first)
  claim has_uncertain_last(result.best_first)

  network = Network(links, include_pending)
  search = network.search(source, max_links, :quick, _ => :visit)
  arrivals = routes.arrivals_at(targets, search)
  check = conflicts.check(network, search, source, targets, max_links, conflict_allowance)
  var found = List<Candidate>(), counter = support.Counter(search, support_allowance)

  // The nearest come first, so it's their support that's counted if the steps run out.
  for target, visits in arrivals {
    invariant every one in found {
      targets.has(one.route.end()) and one.is_reached(source, network.links, max_links)
    }

    invariant every one in found { not _rest.has(one.route.end()) }
    invariant are_different_words(found)

    route = routes.best(search, target, visits)
    conflict = check.conflict_with(route)
    prove is_route(route, source, target, network.links, max_links)
    prove if conflict is some(other) { is_route(other, source, target, network.links, max_links) }

    corroboration = counter.corroborate(route, network, max_links)
    found.push(Candidate { route, corroboration, conflict })
  }

  Ranking {
    best_first: ranked(found),
    is_support_cut_short: counter.is_out_of_steps(),
    is_conflict_check_cut_short: check.is_cut_short,
  }
}
