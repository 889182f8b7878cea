// A plain model of a translation. It lists every path, and shares no code with the search or with
// the loading of links.
import ./links { Link, Relation }

// A route, whether the model's or the program's. `links` has the ids of its links.
pub data Trail { senses: List<Int>, links: List<Int>, verdict: Text, drift: Int }

// What the program said about one candidate.
pub data Answer { verdict: Text, route: Trail, supporting: List<Trail>, conflict: Trail? }

pub data Question { source: Int, targets: List<Int>, max_links: Int, include_pending: Bool }

data Walk {
  senses: List<Int>,
  links: List<Int> = [],
  ups: Int = 0,
  downs: Int = 0,
  pending: Int = 0,
}

fn last_of(senses: [Int]) -> Int { senses[senses.size - 1] }
fn Walk.drift(self) -> Int { @ups + @downs }

fn Walk.verdict(self) -> Text {
  if @ups > 0 and @downs > 0 { return "uncertain" }
  if @ups > 0 { return "broader" }
  if @downs > 0 { return "narrower" }
  if @pending > 0 { "unconfirmed" } else { "exact" }
}

fn Walk.cost(self) -> Int {
  1000 * min(@pending, 1) + 100 * min(@ups * @downs, 1) + @senses.size
}

fn all_paths(given: [Link], question: Question) -> List<Walk> {
  usable = given.filter(link => {
    link.status == :approved or (link.status == :pending and question.include_pending)
  })

  var paths: List<Walk> = [Walk { senses: [question.source] }], at = 0
  while at < paths.size {
    path = copy paths[at]
    at += 1
    if path.links.size == question.max_links { continue }
    for link in usable {
      for (from, to, up) in [
        (link.from_id, link.to_id, Relation.broader),
        (link.to_id, link.from_id, Relation.narrower),
      ] {
        if from != last_of(path.senses) or path.senses.has(to) { continue }
        paths.push(Walk {
          senses: path.senses + [to],
          links: path.links + [link.id],
          ups: path.ups + if link.relation == up { 1 } else { 0 },
          downs: path.downs + if link.relation != up and link.relation != :equal { 1 } else { 0 },
          pending: path.pending + if link.status == :pending { 1 } else { 0 },
        })
      }
    }
  }

  copy paths[1..]
}

fn is_among(found: Trail, paths: [Walk]) -> Bool {
  paths.any(path => {
    path.senses == found.senses
      and path.links == found.links
      and path.verdict() == found.verdict
      and path.drift() == found.drift
  })
}

// `all_paths` lists the shorter ones first.
fn shortest(paths: [Walk]) -> List<Walk> {
  paths.filter(path => path.links.size == paths[0].links.size)
}

// The paths have the same ends.
fn overlap(a: [Int], b: [Int]) -> Bool { a == b or a[1..a.size - 1].any(sense => b.has(sense)) }

// `given` is the whole glossary's links, of every status.
pub fn expect_right(answers: [Answer], given: [Link], question: Question) {
  paths = all_paths(given, question)
  expect answers.map(one => last_of(one.route.senses)).sorted()
    == question.targets.filter(target => paths.any(path => last_of(path.senses) == target)).sorted()

  var ranks = List<(Bool, Int, Int, Int, Int, Int)>()
  for one in answers {
    target = last_of(one.route.senses)
    arriving = paths.filter(path => last_of(path.senses) == target)
    best = arriving.filter(path => arriving.all(other => path.cost() <= other.cost()))
    expect is_among(one.route, best)
    if best.any(path => path.verdict() != best[0].verdict()) { expect one.route.drift > 0 }

    // A word is disputed just if a path contradicts its route, and a shortest one is shown.
    pending = min(best[0].pending, 1)
    rivals = arriving.filter(path => {
      not [path.verdict(), one.route.verdict].has("uncertain")
        and path.verdict() != one.route.verdict
        and (path.pending == 0 or pending > 0)
    })

    expect one.verdict == if rivals.is_empty() { one.route.verdict } else { "disputed" }
    expect (one.conflict is none) == rivals.is_empty()
    if one.conflict is some(other) { expect is_among(other, shortest(rivals)) }

    // The harm, whichever route was chosen: a word gets a plain verdict that approved links deny.
    if ["exact", "broader", "narrower"].has(one.verdict) {
      expect arriving.all(
        path => path.pending > 0 or ["uncertain", one.verdict].has(path.verdict())
      )
    }

    // The routes agree, don't overlap, and leave room for no other.
    agreeing = arriving.filter(path => {
      path.verdict() == one.route.verdict and min(path.pending, 1) == pending
    })

    counted = [copy one.route] + one.supporting
    expect counted.all(each_route => is_among(each_route, agreeing))
    expect counted.all(a => counted.count(b => overlap(a.senses, b.senses)) == 1)

    // Each is a shortest of those that were left, and counting only stops early at ten.
    var left = agreeing.filter(path => not overlap(one.route.senses, path.senses))
    for other in one.supporting {
      expect is_among(other, shortest(left))
      left.retain(path => not overlap(other.senses, path.senses))
    }

    expect left.is_empty() or counted.size == 10

    is_uncertain = one.verdict == "uncertain"
    ranks.push(
      (is_uncertain, one.route.links.size, -counted.size, pending, one.route.drift, target)
    )
  }

  expect ranks == ranks.sorted()
}
