// What a reader of a suggestion can rely on. These rules speak of what's shown and of the links'
// own columns. They use none of the search's helpers, so a slip in one of those can't hide here.
part of suggestion

// The suggestion's routes all lead from `source` to its word, along these links.
pub spec fn Suggestion.follows(self, source: Int, links: [Link]) -> Bool {
  target = @sense.id.value
  @route.leads(source, target, links)
    and every other in @supporting_routes { other.leads(source, target, links) }
    and if @conflicting_route is some(other) { other.leads(source, target, links) } else { true }
}

spec fn Route.leads(self, source: Int, target: Int, links: [Link]) -> Bool {
  @steps.size > 0 and @steps[@steps.size - 1].to.id.value == target and every i, step in @steps {
    any link in links {
      step.shows(link, if i == 0 { source } else { @steps[i - 1].to.id.value })
    }
  }
}

// The link joins the sense `from` to this step's word, and says what the step says.
spec fn RouteStep.shows(self, link: Link, from: Int) -> Bool {
  is_along = link.from_id == from and link.to_id == @to.id.value
  is_against = link.to_id == from and link.from_id == @to.id.value
  link.id == @link_id and link.status == @status and match link.relation {
    :equal => (is_along or is_against) and @meaning == :keeps
    :broader => (is_along and @meaning == :widens) or (is_against and @meaning == :narrows)
    :narrower => (is_along and @meaning == :narrows) or (is_against and @meaning == :widens)
  }
}

// Each route's verdict fits its own steps, and the suggestion's figures fit its routes. A word is
// disputed just if it's shown with two routes that disagree.
pub spec fn Suggestion.is_judged_fairly(self) -> Bool {
  @route.fits_verdict()
    and @length == @route.steps.size
    and @drift == @route.steps.count(step => step.meaning != :keeps)
    and if @conflicting_route is some(other) {
      @verdict == :disputed and other.fits_verdict() and other.disputes(@route)
    } else {
      @verdict == @route.verdict
    }
}

spec fn Route.disputes(self, shown: Route) -> Bool {
  @verdict != shown.verdict
    and @verdict != :uncertain
    and shown.verdict != :uncertain
    and (@is_approved() or not shown.is_approved())
}

spec fn Route.fits_verdict(self) -> Bool {
  widens = @steps.any(step => step.meaning == :widens)
  narrows = @steps.any(step => step.meaning == :narrows)
  match @verdict {
    :exact => not widens and not narrows and @is_approved()
    :unconfirmed => not widens and not narrows and not @is_approved()
    :broader => widens and not narrows
    :narrower => narrows and not widens
    :uncertain => widens and narrows
    :disputed => false
  }
}

spec fn Route.is_approved(self) -> Bool {
  every step in @steps { step.status == :approved }
}

// `support` counts routes that give the same verdict, and no two of them share evidence.
pub spec fn Suggestion.is_supported_fairly(self) -> Bool {
  @support == 1 + @supporting_routes.size and every j, other in @supporting_routes {
    other.fits_verdict()
      and other.verdict == @route.verdict
      and other.is_approved() == @route.is_approved()
      and share_nothing(@route, other)
      and every i in 0..j { share_nothing(@supporting_routes[i], other) }
  }
}

// They have no link in common, and no word before their last.
spec fn share_nothing(a: Route, b: Route) -> Bool {
  every i, one in a.steps {
    every j, other in b.steps {
      one.link_id != other.link_id
        and (i == a.steps.size - 1 or j == b.steps.size - 1 or one.to.id.value != other.to.id.value)
    }
  }
}
