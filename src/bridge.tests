import random
import ./links { Relation, Status }
import ./model { Answer, Question, Trail }
import ./network { Effort }

// Reads links such as "0=1 1<2 3>2?", where "1<2" says that 2 is broader than 1, and "?" that the
// link is pending, "x" that it was rejected, and "w" that it was withdrawn.
fn parse_links(text: Str) -> List<Link> {
  words = text.words().list()
  List.filled_by(words.size, id => {
    word = words[id]
    relation: Relation = match word[1] {
      '=' => :equal
      '<' => :broader
      else => :narrower
    }

    status: Status = match word[3..] {
      "?" => :pending
      "x" => :rejected
      "w" => :withdrawn
      else => :approved
    }

    Link { id, from_id: word[0] - '0', to_id: word[2] - '0', relation, status, author_id: 1 }
  })
}

fn Chain.senses(self) -> List<Int> { [@start()] + @steps.map(step => step.end()) }
fn Chain.described(self) -> Text { "{@senses().map(id => "{id}").join("")} {@verdict().name}" }

// Every example translates sense 0 into sense 9.
fn to_nine(text: Str, max_links: Int = 4) -> Candidate? {
  candidates(parse_links(text), 0, Set.of([9]), max_links, true).best_first
    .first()
    .map(found => copy found)
}

fn route(text: Str, max_links: Int = 4) -> Text {
  to_nine(text, max_links)?.route.described() else "none"
}

fn conflict(text: Str) -> Text { (to_nine(text)?.conflict else return "none").described() }

expect route("") == "none"
expect route("0=1 2=9") == "none"
expect route("0=1 9=1") == "019 exact"
expect route("0=1 9>1") == "019 broader"
expect route("0<1 9<1") == "019 uncertain"
expect route("0=1 1=9?") == "019 unconfirmed"
expect route("0=1 1=2 2=9", 3) == "0129 exact" and route("0=1 1=2 2=9", 2) == "none"

test "a longer route that's certain is shown in place of an uncertain one" {
  expect route("0<1 1>9 0=2 2=3 3=9") == "0239 exact"
}

test "a pending shortcut doesn't displace an approved route" {
  expect route("0=9? 0=1 1<9") == "019 broader" and conflict("0=9? 0=1 1<9") == "none"
}

test "a detour of equals doesn't hide that a direct link widens" {
  expect route("0=1 1=9 0<9") == "09 broader"
}

test "when equally short routes disagree, the translation isn't called exact" {
  expect route("0=1 1=9 0=2 2>9") == "029 narrower" and conflict("0=1 1=9 0=2 2>9") == "019 exact"
}

test "only a thorough search gets past a sense that the first chain has passed" {
  network = Network(parse_links("0=9 9<2 0=1 1<2 2=3 3=9"), true)
  for (effort, lengths) in [(Effort.quick, "1"), (:thorough_for(1000), "1 4")] {
    search = network.search(0, 4, effort, visit => {
      if visit.course.has_narrowed { :skip } else { :visit }
    })

    arrivals = search.visits.filter(visit => visit.step.end() == 9)
    expect arrivals.map(visit => "{visit.length}").join(" ") == lengths
  }
}

test "a rejected or a withdrawn link isn't followed, even if it was loaded" {
  mark = each("x", "w")
  expect route("0=9{mark}") == "none" and route("0=1 1=9{mark}") == "none"
  expect route("0=9{mark} 0=1? 1<9") == "019 broader"
  expect support("0=9? 0=1 1=9{mark}") == 1 and conflict("0=9? 0<9{mark}") == "none"
}

test "a pending link is only followed on request, even if it was loaded" {
  found = candidates(parse_links("0=8 0=9?"), 0, Set.of([8, 9]), 4, false).best_first
  expect found.map(one => one.route.end()) == [8]
}

fn support(text: Str) -> Int { to_nine(text)?.support() else 0 }

expect support("0=9") == 1
expect support("0=9 0=1 1=9 0=2 2=3 3=9") == 3
expect support("0<1 1=9 0=2 9>2") == 2

test "routes through the same sense are one piece of evidence" {
  expect support("0=1 0=2 1=3 2=3 3=4 3=5 4=9 5=9") == 1
}

test "a route that says something else, or isn't approved, is no support" {
  expect support("0=9 0=1 1<9") == 1 and support("0<9 0=1 1>9") == 1
  expect support("0=9 0=1 1=9?") == 1
}

test "support is counted up to ten" {
  var given = List<Link>()
  for middle in 2..14 {
    for to_id in [0, 1] {
      given.push(Link {
        id: given.size,
        from_id: middle,
        to_id,
        relation: :equal,
        status: :approved,
        author_id: 1,
      })
    }
  }

  expect candidates(given, 0, Set.of([1]), 4, true).best_first[0].support() == 10
}

test "candidates rank by length, then by support, and then by drift" {
  given = parse_links("0=1 0=2 0=3 1<5 1=6 2=7 3=7 0<8")
  found = candidates(given, 0, Set.of([5, 6, 7, 8]), 2, true).best_first
  expect found.map(one => one.route.end()) == [8, 7, 6, 5]
}

test "uncertain candidates come last, and a disputed one isn't among them" {
  given = parse_links("0<1 1>5 5=4 0=2 2=3 3=6 0=7 0=8 8<7")
  found = candidates(given, 0, Set.of([4, 5, 6, 7]), 4, true).best_first
  expect found.map(one => "{one.route.end()} {one.verdict().name}")
    == ["7 disputed", "6 exact", "5 uncertain", "4 uncertain"]
}

// ## Against the plain model

type Node = Int where 0 <= it <= 5
data Drawn { a: Node, b: Node, relation: Relation, is_pending: Bool }
type MaxLinks = Int where 1 <= it <= 5

// As in the database, no sense is linked to itself, and no pair is linked twice.
fn links_of(drawn: [Drawn]) -> List<Link> {
  var made = List<Link>(), pairs = Set<(Int, Int)>()
  for id, one in drawn {
    if one.a == one.b or not pairs.add((min(one.a, one.b), max(one.a, one.b))) { continue }
    status: Status = if one.is_pending { :pending } else { :approved }
    made.push(Link {
      id,
      from_id: one.a,
      to_id: one.b,
      relation: one.relation,
      status,
      author_id: 1,
    })
  }

  made
}

fn Chain.trail(self) -> Trail {
  links = @steps.map(step => step.link.id)
  Trail { senses: @senses(), links, verdict: @verdict().name, drift: @drift() }
}

fn compare_with_model(given: [Link], max_links: Int) {
  targets: List<Int> = [0, 3, 4, 5]
  ranking = candidates(given, 0, Set.of(targets), max_links, true)
  expect not ranking.is_support_cut_short and not ranking.is_conflict_check_cut_short
  answers = ranking.best_first.map(one => Answer {
    verdict: one.verdict().name,
    route: one.route.trail(),
    supporting: one.corroboration.map(other => other.trail()),
    conflict: one.conflict.map(other => other.trail()),
  })

  model.expect_right(answers, given, Question {
    source: 0,
    targets,
    max_links,
    include_pending: true,
  })
}

// 0=1=3=2<4=5 agrees with 0<5, but the search back from 5 first comes to 2 by way of 1.
test "support that's tangled with a contradicting route of equals is counted" {
  compare_with_model(parse_links("0<5 5=1 1>2 2=3 3=1 1=0 5=4 4>2"), 5)
}

test "the search agrees with the model" (drawn: List<Drawn>, max_links: MaxLinks) {
  compare_with_model(links_of(drawn), max_links)
}

// Generated lists are mostly short, and it takes a crowded network for routes to compete.
fn crowded(edit rng: random.Rng) -> List<Link> {
  links_of(List.filled_by(16, _ => Drawn {
    a: rng.below(6),
    b: rng.below(6),
    relation: [Relation.equal, :equal, :broader, :narrower][rng.below(4)],
    is_pending: rng.below(6) == 0,
  }))
}

test "the search agrees with the model on crowded networks" {
  var rng = random.new(1)
  for round in 0..500 { compare_with_model(crowded(edit rng), 1 + round % 5) }
}

// Nine senses that are mostly equal. The routes that drift are long, and cross those that don't.
fn winding(edit rng: random.Rng) -> List<Link> {
  var pairs = List<(Int, Int)>()
  for to_id in 0..9 {
    for from_id in 0..to_id { pairs.push((from_id, to_id)) }
  }

  rng.shuffle(edit pairs)
  List.filled_by(10 + rng.below(7), id => Link {
    id,
    from_id: pairs[id].0,
    to_id: pairs[id].1,
    relation: if rng.below(5) > 0 { :equal } else { [Relation.broader, :narrower][rng.below(2)] },
    status: if rng.below(10) > 0 { :approved } else { :pending },
    author_id: 1,
  })
}

test "the search agrees with the model on long and winding routes" {
  set_time_limit(120s)
  var rng = random.new(1)
  for round in 0..2000 { compare_with_model(winding(edit rng), 4 + round % 5) }
}

test "running out of steps only loses support, and the answer says so" (seed: u32) {
  var rng = random.new(seed)
  (given, max_links) = if each(false, true) {
    (winding(edit rng), 8)
  } else {
    (crowded(edit rng), 4)
  }

  targets = Set.of([3, 4, 5])
  whole = candidates(given, 0, targets, max_links, true)
  expect not whole.is_support_cut_short

  for allowance in 0..600 by 3 {
    part = candidates(given, 0, targets, max_links, true, allowance)
    expect part.is_support_cut_short or part == whole
    expect part.best_first.size == whole.best_first.size
    for one in part.best_first {
      expect whole.best_first.any(full => {
        one.route == full.route
          and one.conflict == full.conflict
          and one.corroboration == full.corroboration.first_items(one.corroboration.size)
      })
    }
  }
}

test "the nearest candidate's support is counted first" {
  given = parse_links("0=1 0=2 1=8 2=8 0=9 1=9")
  cut = candidates(given, 0, Set.of([8, 9]), 2, true, support_allowance: 1)
  expect cut.best_first.map(one => (one.route.end(), one.support())) == [(9, 2), (8, 1)]
}

fn Ranking.disputed(self) -> List<Int> {
  @best_first.filter(one => one.verdict() == :disputed).map(one => one.route.end()).sorted()
}

test "a check that's cut short only misses conflicts, says so, and ignores the order of entry" (
  seed: u32,
) {
  var rng = random.new(seed)
  (given, targets) = (winding(edit rng), Set.of([1, 2, 3, 4, 5, 6, 7, 8]))
  var shuffled = copy given
  rng.shuffle(edit shuffled)
  whole = candidates(given, 0, targets, 8, true)

  for allowance in 0..3000 by 113 {
    part = candidates(given, 0, targets, 8, true, conflict_allowance: allowance)
    expect part.is_conflict_check_cut_short or part == whole
    expect part.disputed().all(sense => whole.disputed().has(sense))
    expect part.best_first.map(one => (copy one.route, copy one.corroboration))
      == whole.best_first.map(one => (copy one.route, copy one.corroboration))

    other = candidates(shuffled, 0, targets, 8, true, conflict_allowance: allowance)
    expect other.disputed() == part.disputed()
    expect other.is_conflict_check_cut_short == part.is_conflict_check_cut_short
  }
}

test "links that don't contradict each other need no steps to check" (seed: u32) {
  var rng = random.new(seed)
  breadth = List.filled_by(9, _ => rng.below(3))
  given = winding(edit rng).map(link => {
    (from, to) = (breadth[link.from_id], breadth[link.to_id])
    relation: Relation = if from == to { :equal } else if from < to { :broader } else { :narrower }
    Link { ..link, relation }
  })

  ranking = candidates(given, 0, Set.of([1, 2, 3, 4, 5, 6, 7, 8]), 8, true, conflict_allowance: 0)
  expect ranking.disputed().is_empty() and not ranking.is_conflict_check_cut_short
}
