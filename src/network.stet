// Some links, and a breadth-first search along them.
import ./chain { Chain, Course, Step }
import ./links { Link, Status }
import ./sieve { Sieve }

pub type Network { steps_from: Map<Int, List<Step>>, pub readonly links: ProofOnly<List<Link>> }
  claim every sense, steps in @steps_from {
    every step in steps { step.start() == sense and @links.has(step.link) }
  }

table is_followed(status: Status, include_pending: Bool) -> Bool {
  :approved               | _     => true
  :pending                | true  => true
  :pending                | false => false
  :rejected or :withdrawn | _     => false
}

pub spec fn followed(links: [Link], include_pending: Bool) -> [Link] {
  links.filter(link => link.status == :approved or (link.status == :pending and include_pending))
}

// Leaves out the links that mustn't be followed, whatever was loaded. Between equally good chains,
// a search finds the one whose links come earlier in `links`.
pub fn Network.new(links: [Link], include_pending: Bool) -> Network {
  claim result.links == followed(links, include_pending)

  spec kept = followed(links, include_pending)
  var steps_from = Map<Int, List<Step>>()
  for link in links {
    invariant every sense, steps in steps_from {
      every step in steps { step.start() == sense and kept.has(step.link) }
    }

    if not is_followed(link.status, include_pending) { continue }
    steps_from.get_or_insert(link.from_id, []).push(Step { link, is_forward: true })
    steps_from.get_or_insert(link.to_id, []).push(Step { link, is_forward: false })
  }

  Network { steps_from, links: proof_only(kept) }
}

// The same links, which a search follows in an order that doesn't depend on when they were entered.
pub fn Network.in_order_of_senses(self) -> Network {
  claim result.links == @links

  var steps_from = Map<Int, List<Step>>()
  for sense, steps in @steps_from { steps_from[sense] = steps.sorted_by(step => step.end()) }
  Network { steps_from, links: @links }
}

pub fn Network.link_count(self, sense: Int) -> Int { @steps_from.get(sense)?.size else 0 }

// The end of a chain. `previous` is the position of the visit that `step` left from, which is none
// if it left from the search's start. `steps` is the whole chain, which only proofs keep.
pub type Visit {
  pub readonly step: Step,
  pub readonly course: Course,
  pub readonly length: Int,
  previous: Int?,
  pub readonly steps: ProofOnly<List<Step>>,
}
  claim @length == @steps.size and @length > 0 and @steps[@length - 1] == @step
  claim every i in 1..@steps.size { @steps[i - 1].end() == @steps[i].start() }
  claim chain.never_returns(@steps)
  claim @course.has_widened == @steps.any(step => step.effect() == :widens)
  claim @course.has_narrowed == @steps.any(step => step.effect() == :narrows)
  claim @course.is_unapproved == @steps.any(step => not step.is_approved())

// A search's visits, shortest first, and how much work it took.
pub type Search { pub readonly visits: List<Visit>, pub readonly steps_tried: Int = 0 }
  claim every at, visit in @visits {
    if visit.previous is some(earlier) { 0 <= earlier < at }
  }
  claim every visit in @visits {
    visit.steps == steps_to(@visits, visit.previous) + [visit.step]
  }
  claim every visit in @visits {
    every step in visit.steps {
      any earlier in @visits { earlier.step == step }
    }
  }

spec fn steps_to(visits: [Visit], last: Int?) -> [Step] {
  if last is some(at) and 0 <= at < visits.size { visits[at].steps } else { [] }
}

pub type Choice = visit | skip | visit_and_stop

// A quick search visits a sense once for each course that reaches it, since the shortest chain may
// drift where a longer one doesn't. No chain comes to the same sense twice, so where links
// contradict each other, that one visit may close the only way on.
//
// A thorough search also visits a sense again by chains that leave other ways open, until it has
// tried that many steps, and then goes on as a quick one. If it ends sooner, it has a shortest
// chain for each certain verdict.
pub type Effort = quick | thorough_for(Int)

fn Effort.is_thorough_after(self, steps_tried: Int) -> Bool {
  self is :thorough_for(steps) and steps_tried < steps
}

pub fn Network.search(
  self,
  start: Int,
  max_links: Int,
  effort: Effort,
  choose: fn(Visit) -> Choice,
) -> Search {
  claim every visit in result.visits { @has_chain(start, max_links, visit.steps) }
  claim every visit in result.visits { choose(visit) != :skip }

  var search = Search { visits: [] }, seen = Set<(Int, Course)>(), sieve = Sieve()
  var sense = start, course = Course {}, length = 0, previous: Int? = none
  while length < max_links {
    invariant search.is_at(previous, start, sense, course, length)
    invariant every visit in search.visits { @has_chain(start, max_links, visit.steps) }
    invariant every visit in search.visits { choose(visit) != :skip }

    if @steps_from.get(sense) is some(steps) {
      equals = if effort is :thorough_for(_) { search.equals_on(previous) } else { List<Int>() }
      for step in steps {
        invariant search.is_at(previous, start, sense, course, length)
        invariant every visit in search.visits { @has_chain(start, max_links, visit.steps) }
        invariant every visit in search.visits { choose(visit) != :skip }

        search.steps_tried += 1
        is_thorough = effort.is_thorough_after(search.steps_tried)
        next_course = course.after(step)
        end = (step.end(), next_course)
        if (not is_thorough and seen.has(end)) or search.has_left(previous, step.end()) { continue }

        next = Visit {
          step,
          course: next_course,
          length: length + 1,
          previous,
          steps: proof_only(steps_to(search.visits, previous) + [step]),
        }

        choice = choose(next)
        if choice == :skip { continue }
        if is_thorough {
          links_left = max_links - next.length
          if not sieve.admits(end, equals, links_left, edit search.steps_tried) { continue }
        }

        seen.add(end)
        search.visits.push(next)
        if choice == :visit_and_stop { return search }
      }
    }

    at = if previous is some(done) { done + 1 } else { 0 }
    visit = search.visits.get(at) else break
    (sense, course, length, previous) = (visit.step.end(), visit.course, visit.length, at)
  }

  search
}

// Returns true if a chain can widen or narrow, and come to a sense that's equal to the search's
// start. That takes links that contradict each other. Otherwise a search that skipped nothing has
// found every certain verdict, without being thorough.
pub fn Network.drifts_to_an_equal(self, search: Search, max_links: Int) -> Bool {
  var equals = Set<Int>()
  for visit in search.visits {
    if not visit.course.has_drifted() { equals.add(visit.step.end()) }
  }

  search.visits.any(visit => {
    visit.length < max_links and @steps_from[visit.step.end()].any(step => {
      course = visit.course.after(step)
      course.has_drifted() and course.is_certain() and equals.has(step.end())
    })
  })
}

// The steps leave from `start`, and follow at most `max_links` of this network's links.
pub spec fn Network.has_chain(self, start: Int, max_links: Int, steps: [Step]) -> Bool {
  0 < steps.size <= max_links
    and steps[0].start() == start
    and every step in steps { @links.has(step.link) }
}

// The search is going on from the visit at `previous`, or else from its start.
spec fn Search.is_at(
  self,
  previous: Int?,
  start: Int,
  sense: Int,
  course: Course,
  length: Int,
) -> Bool {
  at = previous else return sense == start and course == Course {} and length == 0
  0 <= at < @visits.size
    and @visits[at].step.end() == sense
    and @visits[at].course == course
    and @visits[at].length == length
}

// Returns true if the chain that ends with the visit at `last` has a step from `sense`.
fn Search.has_left(self, last: Int?, sense: Int) -> Bool {
  claim result == steps_to(@visits, last).any(step => step.start() == sense)

  var previous = last
  while previous is some(at) {
    invariant steps_to(@visits, last).any(step => step.start() == sense)
      == steps_to(@visits, previous).any(step => step.start() == sense)

    if @visits[at].step.start() == sense { return true }
    previous = @visits[at].previous
  }

  false
}

// Returns the senses that the chain to the visit at `last` came to before it drifted.
fn Search.equals_on(self, last: Int?) -> List<Int> {
  var equals = List<Int>(), previous = last
  while previous is some(at) {
    if not @visits[at].course.has_drifted() { equals.push(@visits[at].step.end()) }
    previous = @visits[at].previous
  }

  equals
}

// Returns the chain from the search's start to one of its visits.
pub fn Search.chain_to(self, last: Visit) -> Chain {
  proved require @visits.has(last)
  claim result.steps == last.steps
  claim result.course() == last.course

  var steps: List<Step> = [last.step], previous = last.previous
  while previous is some(at) {
    invariant last.steps == steps_to(@visits, previous) + steps.reversed()

    steps.push(@visits[at].step)
    previous = @visits[at].previous
  }

  steps.reverse()
  Chain(steps)
}
