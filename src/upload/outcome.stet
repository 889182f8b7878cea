// What's kept of an upload for a repeat, and the reply that's made from it. A newer version reads
// what an older one kept, so a change to these types mustn't change their JSON, except to add a
// field with a default.
import json { Json }
import server/db { Tx }
import server/http
import ../access { Contributor }
import ../entries { Fault }
import ../lookalikes { Lookalike }
import ../plan { Skip }

pub type Outcome = sound(Summary) | faulty(List<Fault>)
pub Outcome is Json

// Its lookalikes are only ids, and a dry run has no `id`.
pub data Summary is Json {
  id: Int?,
  senses_added: Int,
  links_added: Int,
  skipped: List<Skip>,
  found: List<lookalikes.Found>,
  last_correction: Int = 0,  // One that was kept before senses could be corrected lacks this.
}

const max_faults_shown = 100

pub fn Outcome.of_faults(faults: [Fault]) -> Outcome {
  :faulty(copy faults.first_items(max_faults_shown))
}

data Report is Json {
  id: Int?,
  senses_added: Int,
  links_added: Int,
  skipped: List<Skip>,
  lookalikes: List<Lookalike>,
}

data Refusal is Json {
  error: Text = "nothing was stored, because these rows need correcting",
  code: Text = "faulty_rows",
  errors: List<Fault>,
}

pub fn reply(author: Contributor, edit tx: Tx, outcome: Outcome) -> http.Response? {
  match outcome {
    :faulty(errors) => http.json(422, json.encode(Refusal { errors }))
    :sound(summary) => {
      report = Report {
        id: summary.id,
        senses_added: summary.senses_added,
        links_added: summary.links_added,
        skipped: summary.skipped,
        lookalikes: lookalikes.in_full(
          edit tx,
          author.caller,
          summary.found,
          summary.last_correction,
        ),
      }

      http.json(if summary.id is none { 200 } else { 201 }, json.encode(report))
    }
  }
}
