// The routes that suggest translations.
import error
import json { Json }
import sql
import server/db { Page, Tx }
import server/http
import server/owned
import server/verbs { Verbs }
import ./access { Reader, Senses }
import ./bridge
import ./corrections
import ./neighborhood { Neighborhood }
import ./network
import ./senses { Language, Sense, Term }
import ./suggestion { Suggestion }

pub fn add_routes(edit router: http.Router<Text>) {
  router.read("GET /senses/:id/translations", translate_sense)
  router.read("GET /translations", translate_term)
}

type MaxLinks = Int where 1 <= it <= 8
data Options is http.Query { to: Language, max_links: MaxLinks = 4, include_pending: Bool = false }

type PageSize = Int where 1 <= it <= 100
data Window is http.Query { limit: PageSize = 20, offset: Size = 0 }

data Translations is Json {
  source: Sense,
  // This is less than `max_links` if the glossary around the source was too large to go further.
  searched_links: Int,
  // If this is true, there was too much to count, and `support` and the order may be off.
  is_support_cut_short: Bool,
  // If this is true, there was too much to check, and a word may be disputed without saying so.
  is_conflict_check_cut_short: Bool,
  total: Int,
  candidates: List<Suggestion>,
}

fn translate_sense(
  reader: Reader,
  request: http.Request,
  id: Int,
  options: Options,
  window: Window,
) -> Translations {
  translate(reader, request, access.senses(reader), id, options, window)
}

data Spelling is http.Query { from: Language, term: Term }

// Each sense of the term gets an answer of its own. Each takes a search, so a page is short.
fn translate_term(
  reader: Reader,
  request: http.Request,
  spelling: Spelling,
  options: Options,
  paging: owned.Wanted<5>,
) -> Page<Translations> {
  spelled = senses.matching(reader, senses.Search { language: spelling.from, term: spelling.term })
  sources = db.page<Sense>(spelled, "id", paging.page())
  items = sources.items.filter_map(source => {
    // It's left out if it has just been given another term.
    some(
      translate(reader, request, spelled, source.id.value, options, Window {})
    ) catch error.Error { status: 404, .. } {
      none
    }
  })

  Page { items, next: sources.next }
}

fn find_source(edit tx: Tx, among: sql.Rows<Senses>, id: Int) -> Sense {
  error.found(tx.find<Sense>(among, id))
}

// The source and the links are read at one moment. The other senses are read later, as they were
// worded then, so that the search doesn't hold a connection.
fn translate(
  reader: Reader,
  request: http.Request,
  among: sql.Rows<Senses>,
  id: Int,
  options: Options,
  window: Window,
) -> Translations {
  claim if succeeds {
    result.searched_links <= options.max_links and any find_source(_, _, found_id) returned source {
      found_id == id and result.source == source
    }
  }

  claim if succeeds {
    any neighborhood.load(_, _, _) returned nearby {
      result.rests_on(nearby, options.include_pending)
    }
  }

  // An uncertain word is never shown above one that isn't.
  claim if succeeds {
    every j, later in result.candidates {
      every i in 0..j {
        result.candidates[i].verdict != :uncertain or later.verdict == :uncertain
      }
    }
  }

  (source, wanted, nearby, last_correction) = db.snapshot(tx => {
    found = find_source(edit tx, among, id)
    asked = neighborhood.Wanted {
      source: found.id.value,
      language: options.to.lower_ascii(),
      max_links: options.max_links,
      include_pending: options.include_pending,
    }

    (found, asked, neighborhood.load(edit tx, reader, asked), corrections.latest(edit tx, reader))
  })

  (total, is_support_cut_short, is_conflict_check_cut_short, shown) = request.compute(() => {
    ranking = bridge.candidates(
      nearby.links, wanted.source, nearby.targets, nearby.depth, wanted.include_pending,
    )
    all = ranking.best_first
    page = all[min(window.offset, all.size)..].first_items(window.limit)
    (all.size, ranking.is_support_cut_short, ranking.is_conflict_check_cut_short, copy page)
  })

  ids = shown.flat_map(candidate => suggestion.senses_named(candidate))
  rows = corrections.senses_as_of(reader, last_correction)
  named = db.all<Sense>("select * from {rows} where id = any({ids})")
  known = suggestion.Known(named)
  candidates = shown.map(candidate => suggestion.of(candidate, known))

  spec followed = network.followed(nearby.links, wanted.include_pending)
  prove every candidate in shown { candidate.is_reached(wanted.source, followed, nearby.depth) }
  prove every i, one in candidates { one.follows(wanted.source, followed) } by {
    suggestion.follows_as_shown(one, shown[i], wanted.source, followed, nearby.depth)
  }

  Translations {
    source,
    searched_links: nearby.depth,
    is_support_cut_short,
    is_conflict_check_cut_short,
    total,
    candidates,
  }
}

// Every suggestion is one of the wanted senses, and all its routes follow links that were loaded
// and may be followed.
spec fn Translations.rests_on(self, nearby: Neighborhood, include_pending: Bool) -> Bool {
  every one in @candidates {
    nearby.targets.has(one.sense.id.value)
      and one.follows(@source.id.value, network.followed(nearby.links, include_pending))
      and one.is_judged_fairly()
      and one.is_supported_fairly()
  }
}
