// Loads the part of the glossary that an import's rows name.
import server/db { Tx }
import ../access { Reader }
import ../corrections
import ../entries { Entries }
import ../links { Link }
import ../plan { Stored }

// All that `plan.make` needs.
pub data Named { senses: List<Stored>, links: List<Link> }

pub fn load(edit tx: Tx, reader: Reader, given: Entries) -> Named {
  senses = senses_named(edit tx, reader, given)
  ids = senses.map(sense => sense.id)
  rows = corrections.without_lapsed_rejections(reader)
  links = tx.all<Link>("select * from {rows} where from_id = any({ids}) and to_id = any({ids})")
  Named { senses, links }
}

// Finds the senses that the rows name, and those that a definition beside an id may mean instead.
// It may also find others, such as one with one row's term and another's definition.
fn senses_named(edit tx: Tx, reader: Reader, given: Entries) -> List<Stored> {
  var ids = List<Int>(), keys = List<Text>(), definitions = List<Text>()
  var defined_ids = List<Int>()
  for entry in given.valid {
    for name in [entry.from, entry.to] {
      match name {
        :by_id(reference) => {
          ids.push(reference.id)
          if reference.definition is some(definition) {
            defined_ids.push(reference.id)
            definitions.push(definition)
          }
        }
        :by_wording(wording) => {
          keys.push(wording.term_key)
          definitions.push(wording.definition)
        }
      }
    }
  }

  keys += tx.all<Text>("select term_key from {access.senses(reader)} where id = any({defined_ids})")
  tx.all<Stored>("""
    select * from {access.senses(reader)}
    where id = any({ids}) or (term_key = any({keys}) and definition = any({definitions}))
    """)
}
