// Finds the senses that are spelled like those that an import adds, whether they're stored or added
// by an earlier row. They're only shown to the contributor, who knows whether they mean the same.
import format { Flat }
import json { Json }
import sql { Row }
import server/db { Tx }
import ./access { Reader }
import ./corrections
import ./entries { Side }
import ./plan { Origin, Plan }
import ./senses { Sense }

// One spelling that an import adds, and each place that adds it. `ids` are those of the oldest
// stored senses that a lookup of it finds. These are kept for a repeat, and wouldn't fit if each
// added sense had its own lists.
//
// The first place is apart from the rest, and flat, because older versions kept only one place, as
// `row` and `side`. A repeat has to read what they kept.
pub data Found is Json { first: Flat<Origin>, ids: List<Int>, later: List<Origin> = [] }

fn Found.places(self) -> List<Origin> { [@first.value] + @later }

const max_shown = 5

data Spelled is Row { id: Int, language: Text, term_key: Text }

// Call it before the plan is saved, or it would find the import's own senses.
pub fn find(edit tx: Tx, reader: Reader, planned: Plan) -> List<Found> {
  keys = planned.senses.map((wording, _) => copy wording.term_key)
  oldest = tx.all<Spelled>("""
    select id, language, term_key from (
      select id, language, term_key,
        row_number() over (partition by term_key, language order by id) as place
      from {access.senses(reader)} where term_key = any({keys}) and not is_retired) as spelled
    where place <= {max_shown} order by id
    """)

  var ids = Map<(Text, Text), List<Int>>()
  for sense in oldest {
    ids.get_or_insert((sense.language, sense.term_key), []).push(sense.id)
  }

  var found = Map<(Text, Text), Found>()
  for wording, origin in planned.senses {
    spelling = (wording.language, wording.term_key)
    if edit found.get(spelling) is some(earlier) {
      earlier.later.push(origin)
    } else {
      found[spelling] = Found { first: Flat(origin), ids: ids.get(spelling) else [] }
    }
  }

  found.values().filter(one => not one.ids.is_empty() or not one.later.is_empty())
}

pub data Lookalike is Json { row: Int, side: Side, senses: List<Sense>, rows: List<Int> }

// The senses are read after the import's transaction. They're shown as they were in it, before any
// later correction and before any was retired, so that a repeat gets the same reply.
pub fn in_full(
  edit tx: Tx,
  reader: Reader,
  found: [Found],
  last_correction: Int,
) -> List<Lookalike> {
  rows = corrections.senses_as_of(reader, last_correction)
  ids = found.flat_map(one => copy one.ids)
  loaded = senses.Loaded(tx.all<Sense>(senses.with_ids(rows, ids)))
  var shown = found.flat_map(one => {
    one.lookalikes(one.ids.map(id => Sense { ..loaded.get(id), is_retired: false }))
  })

  shown.sort_by(one => (one.row, Int(one.side)))
  shown
}

fn Found.lookalikes(self, stored: List<Sense>) -> List<Lookalike> {
  added = @places()
  var all_rows = added.map(origin => origin.row)
  all_rows.dedup()
  added.filter_map(origin => {
    rows = all_rows.first_items(max_shown).filter(row => row < origin.row)
    if stored.is_empty() and rows.is_empty() { return none }
    Lookalike { row: origin.row, side: origin.side, senses: stored, rows }
  })
}
