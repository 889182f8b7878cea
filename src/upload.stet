// Imports a glossary from a spreadsheet. It reads the rows, loads what they name, plans what to add
// and saves that, all in one transaction.
import server/db { Tx }
import server/http
import server/verbs { Verbs }
import ./access { Contributor }
import ./corrections
import ./entries
import ./lookalikes
import ./plan
import ./upload/loading
import ./upload/outcome { Outcome, Summary }
import ./upload/saving

pub fn add_routes(edit router: http.Router<Text>) {
  // The reply can be far larger than the upload. Five lookalikes for each of 10,000 senses can fill
  // 250 MB, and a plain `change` keeps no more than 1 MiB for a repeat.
  router.with(http.Options { max_body: 5_000_000, cpu: 10s, memory: 1 << 30 }, group => {
    group.change_then("POST /imports", upload, outcome.reply)
  })
}

data Mode is http.Query { dry_run: Bool = false }

// What it reads is still true at the commit, since transactions are serializable. That's what keeps
// two uploads at once from both adding a sense.
fn upload(
  author: Contributor,
  edit tx: Tx,
  mode: Mode,
  body: http.TextBody,
) -> http.Noted<db.NoNote, Outcome> {
  given = entries.read(body.text)

  // In a plan that it reuses, Postgres goes through a list of values for each row that it tests.
  // In a fresh one it hashes them.
  _ = tx.one<Text>("select set_config('plan_cache_mode', 'force_custom_plan', true)")
  named = loading.load(edit tx, author.caller, given)
  planned = plan.make(given, named.senses, named.links)

  // Without this, the idempotency key would be used up.
  if mode.dry_run or not planned.faults.is_empty() { tx.rollback() }
  if not planned.faults.is_empty() {
    return http.Noted { note: (), reply: Outcome.of_faults(planned.faults) }
  }

  found = lookalikes.find(edit tx, author.caller, planned)
  summary = Summary {
    id: if mode.dry_run { none } else { saving.save(edit tx, author, planned) },
    senses_added: planned.senses.size,
    links_added: planned.links.size,
    skipped: planned.skipped,
    found,
    last_correction: corrections.latest(edit tx, author.caller),
  }

  http.Noted { note: (), reply: :sound(summary) }
}
