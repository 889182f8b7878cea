import random

// The senses that are at most `steps` links from sense 0.
fn senses_within(all: [Link], steps: Int) -> List<Int> {
  if steps == 0 { return [0] }
  nearer = senses_within(all, steps - 1)
  ends = touching(all, nearer).flat_map(link => [link.from_id, link.to_id])
  Set.of(nearer + ends).keys().sorted()
}

fn touching(all: [Link], senses: [Int]) -> List<Link> {
  all.filter(link => senses.has(link.from_id) or senses.has(link.to_id))
}

fn links_within(all: [Link], steps: Int) -> List<Link> {
  if steps == 0 { [] } else { touching(all, senses_within(all, steps - 1)) }
}

test "it loads whole layers, and as many as there's room for" (seed: u32) {
  var rng = random.new(seed)
  all = List.filled_by(rng.below(14), id => {
    from_id = rng.below(9)
    to_id = (from_id + 1 + rng.below(8)) % 9
    Link { id, from_id, to_id, relation: :equal, status: :approved, author_id: 1 }
  })

  max_links = 1 + rng.below(8)
  for room in 0..=all.size {
    // Like the database, this gives any rows in any order, up to one more than there's room for.
    reach = go_outward(0, max_links, room, frontier => {
      var rows = touching(all, frontier)
      rng.shuffle(edit rows)
      copy rows.first_items(room + 1)
    })

    expect reach.depth == max_links or links_within(all, reach.depth + 1).size > room
    expect reach.depth <= max_links and reach.links.size <= room
    expect reach.links.sorted_by(link => link.id) == links_within(all, reach.depth)
    expect reach.senses.sorted() == senses_within(all, reach.depth)
  }
}
