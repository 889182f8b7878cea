// Imports a glossary from a spreadsheet.
import json { Json }
import sql { Row }
import server/db { Tx }
import server/http
import server/row
import server/verbs { Verbs }
import ./access { Contributor, Reader }
import ./corrections
import ./entries { Entries, Fault }
import ./links { Link, Relation }
import ./lookalikes { Lookalike }
import ./plan { End, Plan, Skip, Stored }
import ./senses { Wording }

pub fn add_routes(edit router: http.Router<Text>) {
  // The reply can be far larger than the upload. Five lookalikes for each of 10,000 senses can fill
  // 250 MB, and a plain `change` keeps no more than 1 MiB for a repeat.
  router.with(http.Options { max_body: 5_000_000, cpu: 10s, memory: 1 << 30 }, group => {
    group.change_then("POST /imports", upload, reply)
  })
}

data Mode is http.Query { dry_run: Bool = false }

type Outcome = sound(Summary) | faulty(List<Fault>)
Outcome is Json

// What's kept for a repeat, to make its reply from. Its lookalikes are only ids, and a dry run has
// no `id`.
data Summary is Json {
  id: Int?,
  senses_added: Int,
  links_added: Int,
  skipped: List<Skip>,
  found: List<lookalikes.Found>,
  last_correction: Int = 0,  // One that was kept before senses could be corrected lacks this.
}

const max_faults_shown = 100

// What it reads is still true at the commit, since transactions are serializable. That's what keeps
// two uploads at once from both adding a sense.
fn upload(
  author: Contributor,
  edit tx: Tx,
  mode: Mode,
  body: http.TextBody,
) -> http.Noted<db.NoNote, Outcome> {
  given = entries.read(body.text)

  // In a plan that it reuses, Postgres goes through a list of values for each row that it tests.
  // In a fresh one it hashes them.
  _ = tx.one<Text>("select set_config('plan_cache_mode', 'force_custom_plan', true)")
  planned = prepare(edit tx, author.caller, given)

  // Without this, the idempotency key would be used up.
  if mode.dry_run or not planned.faults.is_empty() { tx.rollback() }
  if not planned.faults.is_empty() {
    return http.Noted {
      note: (),
      reply: :faulty(copy planned.faults.first_items(max_faults_shown)),
    }
  }

  found = lookalikes.find(edit tx, author.caller, planned)
  summary = Summary {
    id: if mode.dry_run { none } else { save(edit tx, author, planned) },
    senses_added: planned.senses.size,
    links_added: planned.links.size,
    skipped: planned.skipped,
    found,
    last_correction: corrections.latest(edit tx, author.caller),
  }

  http.Noted { note: (), reply: :sound(summary) }
}

data Report is Json {
  id: Int?,
  senses_added: Int,
  links_added: Int,
  skipped: List<Skip>,
  lookalikes: List<Lookalike>,
}

data Refusal is Json {
  error: Text = "nothing was stored, because these rows need correcting",
  code: Text = "faulty_rows",
  errors: List<Fault>,
}

fn reply(author: Contributor, edit tx: Tx, outcome: Outcome) -> http.Response? {
  match outcome {
    :faulty(errors) => http.json(422, json.encode(Refusal { errors }))
    :sound(summary) => {
      report = Report {
        id: summary.id,
        senses_added: summary.senses_added,
        links_added: summary.links_added,
        skipped: summary.skipped,
        lookalikes: lookalikes.in_full(
          edit tx,
          author.caller,
          summary.found,
          summary.last_correction,
        ),
      }

      http.json(if summary.id is none { 200 } else { 201 }, json.encode(report))
    }
  }
}

fn prepare(edit tx: Tx, reader: Reader, given: Entries) -> Plan {
  stored = senses_named(edit tx, reader, given)
  ids = stored.map(sense => sense.id)
  links = corrections.without_lapsed_rejections(reader)
  existing = tx.all<Link>("select * from {links} where from_id = any({ids}) and to_id = any({ids})")

  plan.make(given, stored, existing)
}

// Finds the senses that the rows name, and those that a definition beside an id may mean instead.
// It may also find others, such as one with one row's term and another's definition.
fn senses_named(edit tx: Tx, reader: Reader, given: Entries) -> List<Stored> {
  var ids = List<Int>(), keys = List<Text>(), definitions = List<Text>()
  var defined_ids = List<Int>()
  for entry in given.valid {
    for name in [entry.from, entry.to] {
      match name {
        :by_id(reference) => {
          ids.push(reference.id)
          if reference.definition is some(definition) {
            defined_ids.push(reference.id)
            definitions.push(definition)
          }
        }
        :by_wording(wording) => {
          keys.push(wording.term_key)
          definitions.push(wording.definition)
        }
      }
    }
  }

  keys += tx.all<Text>("select term_key from {access.senses(reader)} where id = any({defined_ids})")
  tx.all<Stored>("""
    select * from {access.senses(reader)}
    where id = any({ids}) or (term_key = any({keys}) and definition = any({definitions}))
    """)
}

data SenseRow is Row { id: Int, wording: Wording, author_id: Int }

data LinkRow is Row {
  from_id: Int,
  to_id: Int,
  relation: Relation,
  author_id: Int,
  import_id: Int,
  import_row: Int,
  proposed_after: Int,
}

// Returns the import's id.
fn save(edit tx: Tx, author: Contributor, planned: Plan) -> Int {
  author_id = access.account_id(author.caller)
  import_id = row.required(
    tx.execute_one<Int>(
      "insert into {access.imports_to_write(author)} (author_id) values ({author_id}) returning id"
    )
  )

  // The ids are taken first, since a bulk insert doesn't say which row got which.
  ids = tx.execute_all<Int>("""
    select nextval('sense_id_seq') as id from generate_series(1, {planned.senses.size}::int)
    order by id
    """)

  var new_ids = Map<Wording, Int>(), new_senses = List<SenseRow>()
  for wording, _ in planned.senses {
    id = ids[new_senses.size]
    new_ids[wording] = id
    new_senses.push(SenseRow { id, wording, author_id })
  }

  proposed_after = corrections.latest(edit tx, author.caller)
  _ = tx.insert_all(access.senses_to_write(author), new_senses)
  _ = tx.insert_all(
    access.links_to_write(author),
    planned.links.map(link => LinkRow {
      from_id: id_of(link.from, new_ids),
      to_id: id_of(link.to, new_ids),
      relation: link.relation,
      author_id,
      import_id,
      import_row: link.row,
      proposed_after,
    }),
  )

  import_id
}

fn id_of(end: End, new_ids: Map<Wording, Int>) -> Int {
  match end {
    :stored(id) => id
    :new(wording) => new_ids.get(wording) else panic("a plan adds its links' new senses")
  }
}
