// Some links, and a breadth-first search along them.
import ./chain { Chain, Course, Step }
import ./links { Link, Status }

pub type Network { steps_from: Map<Int, List<Step>> }

table is_followed(status: Status, include_pending: Bool) -> Bool {
  :approved               | _     => true
  :pending                | true  => true
  :pending                | false => false
  :rejected or :withdrawn | _     => false
}

// Leaves out the links that mustn't be followed, whatever was loaded. Between equally good chains,
// a search finds the one whose links come earlier in `links`.
pub fn Network.new(links: [Link], include_pending: Bool) -> Network {
  var steps_from = Map<Int, List<Step>>()
  for link in links {
    if not is_followed(link.status, include_pending) { continue }
    steps_from.get_or_insert(link.from_id, []).push(Step { link, is_forward: true })
    steps_from.get_or_insert(link.to_id, []).push(Step { link, is_forward: false })
  }

  Network { steps_from }
}

pub fn Network.link_count(self, sense: Int) -> Int { @steps_from.get(sense)?.size else 0 }

// The end of a chain. `previous` is the position of the visit that `step` left from, which is none
// if it left from the search's start.
pub data Visit { step: Step, course: Course, length: Int, previous: Int? }

// A search's visits, shortest first.
pub type Search { pub readonly visits: List<Visit> }

pub type Choice = visit | skip | visit_and_stop

// A sense is visited once for each course that reaches it, since the shortest chain may drift where
// a longer one doesn't. No chain comes to the same sense twice.
pub fn Network.search(self, start: Int, max_links: Int, choose: fn(Visit) -> Choice) -> Search {
  var search = Search { visits: [] }, seen = Set<(Int, Course)>()
  var sense = start, course = Course {}, length = 0, previous: Int? = none
  while length < max_links {
    if @steps_from.get(sense) is some(steps) {
      for step in steps {
        next = Visit { step, course: course.after(step), length: length + 1, previous }
        if seen.has((step.end(), next.course)) or search.has_left(previous, step.end()) { continue }

        choice = choose(next)
        if choice == :skip { continue }
        seen.add((step.end(), next.course))
        search.visits.push(next)
        if choice == :visit_and_stop { return search }
      }
    }

    at = if previous is some(done) { done + 1 } else { 0 }
    visit = search.visits.get(at) else break
    (sense, course, length, previous) = (visit.step.end(), visit.course, visit.length, at)
  }

  search
}

// Returns true if the chain that ends with the visit at `last` has a step from `sense`.
fn Search.has_left(self, last: Int?, sense: Int) -> Bool {
  var previous = last
  while previous is some(at) {
    if @visits[at].step.start() == sense { return true }
    previous = @visits[at].previous
  }

  false
}

// Returns the chain from the search's start to one of its visits.
pub fn Search.chain_to(self, last: Visit) -> Chain {
  var steps: List<Step> = [last.step], previous = last.previous
  while previous is some(at) {
    steps.push(@visits[at].step)
    previous = @visits[at].previous
  }

  steps.reverse()
  Chain(steps)
}
