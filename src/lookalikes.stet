// Finds the stored senses that are spelled like those that an import adds. They're only shown to
// the contributor, who knows whether they mean the same.
import json { Json }
import sql { Row }
import server/db { Tx }
import ./access { Reader }
import ./corrections
import ./entries { Side }
import ./plan { Plan }
import ./senses { Sense }

// `ids` are those of the oldest stored senses that a lookup of the added one's term finds.
pub data Found is Json { row: Int, side: Side, ids: List<Int> }

const max_shown = 5

data Spelled is Row { id: Int, language: Text, term_key: Text }

// Call it before the plan is saved, or it would find the import's own senses.
pub fn find(edit tx: Tx, reader: Reader, planned: Plan) -> List<Found> {
  keys = planned.senses.map((wording, _) => copy wording.term_key)
  oldest = tx.all<Spelled>("""
    select id, language, term_key from (
      select id, language, term_key,
        row_number() over (partition by term_key, language order by id) as place
      from {access.senses(reader)} where term_key = any({keys}) and not is_retired) as spelled
    where place <= {max_shown} order by id
    """)

  var ids = Map<(Text, Text), List<Int>>()
  for sense in oldest {
    ids.get_or_insert((sense.language, sense.term_key), []).push(sense.id)
  }

  planned.senses.filter_map((wording, origin) => {
    Found {
      row: origin.row,
      side: origin.side,
      ids: try ids.get((wording.language, wording.term_key)),
    }
  })
}

pub data Lookalike is Json { row: Int, side: Side, senses: List<Sense> }

// The senses are read after the import's transaction. They're shown as they were in it, before any
// later correction and before any was retired, so that a repeat gets the same reply.
pub fn in_full(
  edit tx: Tx,
  reader: Reader,
  found: [Found],
  last_correction: Int,
) -> List<Lookalike> {
  rows = corrections.senses_as_of(reader, last_correction)
  ids = found.flat_map(one => copy one.ids)
  loaded = senses.Loaded(tx.all<Sense>("select * from {rows} where id = any({ids})"))
  found.map(one => Lookalike {
    row: one.row,
    side: one.side,
    senses: one.ids.map(id => Sense { ..loaded.get(id), is_retired: false }),
  })
}
