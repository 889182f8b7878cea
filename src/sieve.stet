// Chooses the chains that a thorough search has to go on from.
//
// One chain to each sense on each course isn't always enough. After s=t<b, the way on by b=c=t is
// closed, since a route can't come to t twice, though it's open after s=a<b. Cutting the loop out
// gives s=t, which has another verdict. That only happens if the loop begins before the chain has
// drifted, so all that matters of a chain is its *equals*: the senses that it passed until then.
import ./chain { Course }

// The equals of each chain that was kept, by where it ends and its course.
pub type Sieve { kept: Map<(Int, Course), List<List<Int>>> }

pub fn Sieve.new() -> Sieve { Sieve { kept: Map() } }

// Keeping a chain counts as this many steps, so that a limit on steps is one on memory too.
const steps_to_keep = 100

// Keeps a chain if some way on, through at most `links_left` senses, could be open to it and closed
// to all that were kept before. The shorter chains must be offered first. However many there are,
// it keeps at most 35 of a length for routes of eight links (by Bollobás's theorem on set pairs).
pub fn Sieve.admits(
  edit self,
  end: (Int, Course),
  equals: [Int],
  links_left: Int,
  edit steps_tried: Int,
) -> Bool {
  edit earlier = @kept.get_or_insert(end, [])
  var way_on = List<Int>()
  if not can_close(earlier, equals, edit way_on, links_left, edit steps_tried) { return false }

  if not earlier.is_empty() { steps_tried += steps_to_keep }
  earlier.push(copy equals)
  true
}

// Returns true if `way_on` can be made to meet each of `chains`, with at most `most` senses and
// none of `spared`.
fn can_close(
  chains: [List<Int>],
  spared: [Int],
  edit way_on: List<Int>,
  most: Int,
  edit steps_tried: Int,
) -> Bool {
  for at, equals in chains {
    steps_tried += 1
    if equals.any(sense => way_on.has(sense)) { continue }
    if way_on.size == most { return false }
    for sense in equals {
      if spared.has(sense) { continue }
      way_on.push(sense)

      // allow(may-not-terminate): each call adds a sense to `way_on`, which has at most `most`
      if can_close(chains[at + 1..], spared, edit way_on, most, edit steps_tried) { return true }
      _ = way_on.pop()
    }

    return false
  }

  true
}
