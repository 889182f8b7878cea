// Loads the part of the glossary that a search can reach.
import error
import server/db { Tx }
import ./access { Reader }
import ./links { Link }

pub data Wanted { source: Int, language: Text, max_links: Int, include_pending: Bool }

// `links` has every link of every chain of up to `depth` links from the source. The nearest come
// first, so that a search back to the source meets them early. `targets` are their senses in the
// wanted language.
pub data Neighborhood { links: List<Link>, targets: Set<Int>, depth: Int }

// The most links that one search holds in memory.
const capacity = 20_000

// Goes outward a link at a time. A layer that doesn't fit is left out whole, and `depth` says so,
// since half of one could show an exact route and miss the one that contradicts it.
pub fn load(edit tx: Tx, reader: Reader, wanted: Wanted) -> Neighborhood {
  var found = Map<Int, Link>(), reached = Set.of([wanted.source]), depth = 0
  var frontier: List<Int> = [wanted.source]
  while depth < wanted.max_links {
    layer = links_touching(edit tx, reader, frontier, wanted.include_pending)
    if found.size + layer.count(link => not found.has(link.id)) > capacity { break }

    frontier.clear()
    for link in layer.sorted_by(link => link.id) {
      found[link.id] = link
      for sense in [link.from_id, link.to_id] {
        if reached.add(sense) { frontier.push(sense) }
      }
    }

    depth = if frontier.is_empty() { wanted.max_links } else { depth + 1 }
  }

  if depth == 0 {
    fail error.new(422, "that sense has too many links to search", code: "too_many_links")
  }

  targets = tx.all<Int>("""
    select id from {access.senses(reader)}
    where id = any({reached.keys()}) and language = {wanted.language}
    """)
  Neighborhood { links: found.values(), targets: Set.of(targets), depth }
}

// If there are more than `capacity`, it returns just enough to show that.
fn links_touching(edit tx: Tx, reader: Reader, senses: [Int], include_pending: Bool) -> List<Link> {
  tx.all<Link>("""
    select * from {access.links(reader)}
    where (from_id = any({senses}) or to_id = any({senses}))
      and (status = 'approved' or (status = 'pending' and {include_pending}))
    limit {capacity + 1}
    """)
}
