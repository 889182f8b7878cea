// Loads the part of the glossary that a search can reach.
import error
import server/db { Tx }
import ./access { Reader }
import ./links { Link }

pub data Wanted { source: Int, language: Text, max_links: Int, include_pending: Bool }

// `links` has every link of every chain of up to `depth` links from the source. The nearest come
// first, so that a search back to the source meets them early. `targets` are their senses in the
// wanted language.
pub data Neighborhood { links: List<Link>, targets: Set<Int>, depth: Int }

// The most links that one search holds in memory.
const capacity = 20_000

pub fn load(edit tx: Tx, reader: Reader, wanted: Wanted) -> Neighborhood {
  reach = go_outward(wanted.source, wanted.max_links, capacity, frontier => {
    links_touching(edit tx, reader, frontier, wanted.include_pending)
  })

  if reach.depth == 0 {
    fail error.new(422, "that sense has too many links to search", code: "too_many_links")
  }

  targets = tx.all<Int>("""
    select id from {access.senses(reader)}
    where id = any({reach.senses}) and language = {wanted.language}
    """)
  Neighborhood { links: take reach.links, targets: Set.of(targets), depth: reach.depth }
}

data Reach { links: List<Link>, senses: List<Int>, depth: Int }

// Goes a link at a time. A layer that doesn't fit in `room` is left out whole, and `depth` says so,
// since half of one could show an exact route and miss the one that contradicts it.
fn go_outward<E>(
  source: Int,
  max_links: Int,
  room: Int,
  touching: fn([Int]) -> List<Link> fails E,
) -> Reach {
  var found = Map<Int, Link>(), reached = Set.of([source]), depth = 0
  var frontier: List<Int> = [source]
  while depth < max_links {
    layer = touching(frontier)
    if found.size + layer.count(link => not found.has(link.id)) > room { break }

    frontier.clear()
    for link in layer.sorted_by(link => link.id) {
      found[link.id] = link
      for sense in [link.from_id, link.to_id] {
        if reached.add(sense) { frontier.push(sense) }
      }
    }

    depth = if frontier.is_empty() { max_links } else { depth + 1 }
  }

  Reach { links: found.values(), senses: reached.keys(), depth }
}

// If there are more than `capacity`, it returns just enough to show that. The search leaves out the
// other statuses by itself, but they'd take up room.
fn links_touching(edit tx: Tx, reader: Reader, senses: [Int], include_pending: Bool) -> List<Link> {
  tx.all<Link>("""
    select * from {access.links(reader)}
    where (from_id = any({senses}) or to_id = any({senses}))
      and (status = 'approved' or (status = 'pending' and {include_pending}))
    limit {capacity + 1}
    """)
}
