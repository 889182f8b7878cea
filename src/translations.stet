// The routes that suggest translations.
import json { Json }
import sql
import server/db { Page }
import server/http
import server/owned
import server/verbs { Verbs }
import ./access { Reader, Senses }
import ./bridge
import ./corrections
import ./neighborhood { Neighborhood }
import ./network
import ./senses { Language, Sense, Term }
import ./suggestion { Suggestion }

pub fn add_routes(edit router: http.Router<Text>) {
  router.read("GET /senses/:id/translations", translate_sense)
  router.read("GET /translations", translate_term)
}

type MaxLinks = Int where 1 <= it <= 8
data Options is http.Query { to: Language, max_links: MaxLinks = 4, include_pending: Bool = false }

type PageSize = Int where 1 <= it <= 100
data Window is http.Query { limit: PageSize = 20, offset: Size = 0 }

data Translations is Json {
  source: Sense,
  // This is less than `max_links` if the glossary around the source was too large to go further.
  searched_links: Int,
  // If this is true, there was too much to count, and `support` and the order may be off.
  is_support_cut_short: Bool,
  // If this is true, there was too much to check, and a word may be disputed without saying so.
  is_conflict_check_cut_short: Bool,
  total: Int,
  candidates: List<Suggestion>,
}

fn translate_sense(
  reader: Reader,
  request: http.Request,
  id: Int,
  options: Options,
  window: Window,
) -> Translations {
  translate(reader, request, access.senses(reader), id, options, window)
}

data Spelling is http.Query { from: Language, term: Term }

// Each sense of the term gets an answer of its own. Each takes a search, so a page is short.
fn translate_term(
  reader: Reader,
  request: http.Request,
  spelling: Spelling,
  options: Options,
  paging: owned.Wanted<5>,
) -> Page<Translations> {
  spelled = senses.matching(reader, senses.Search { language: spelling.from, term: spelling.term })
  sources = db.page<Sense>(spelled, "id", paging.page())
  var items = List<Translations>()
  for source in sources.items {
    // A sense is left out if it has just been given another term.
    id = source.id.value
    answer = translate(reader, request, spelled, id, options, Window {}) catch e {
      if e.status == 404 { continue }
      fail e
    }

    items.push(answer)
  }

  Page { items, next: sources.next }
}

// What's read at one moment. The other senses are read later, as they were worded then, so that the
// search doesn't hold a connection.
data Seen { source: Sense, nearby: Neighborhood, last_correction: Int }

fn translate(
  reader: Reader,
  request: http.Request,
  among: sql.Rows<Senses>,
  id: Int,
  options: Options,
  window: Window,
) -> Translations {
  claim if succeeds {
    any senses.find(_, _, found_id) returned source { found_id == id and result.source == source }
  }

  claim if succeeds { result.searched_links <= options.max_links }

  claim if succeeds {
    any neighborhood.load(_, _, _) returned nearby {
      result.rests_on(nearby, options.include_pending)
    }
  }

  claim if succeeds { result.has_uncertain_last() }

  seen = db.snapshot(tx => {
    source = senses.find(edit tx, among, id)
    wanted = neighborhood.Wanted {
      source: source.id.value,
      language: options.to.lower_ascii(),
      max_links: options.max_links,
      include_pending: options.include_pending,
    }

    nearby = neighborhood.load(edit tx, reader, wanted)
    Seen { source, nearby, last_correction: corrections.latest(edit tx, reader) }
  })

  suggest(reader, request, seen, options.include_pending, window)
}

fn suggest(
  reader: Reader,
  request: http.Request,
  seen: Seen,
  include_pending: Bool,
  window: Window,
) -> Translations {
  claim if succeeds {
    result.source == seen.source and result.searched_links == seen.nearby.depth
  }

  claim if succeeds { result.rests_on(seen.nearby, include_pending) }
  claim if succeeds { result.has_uncertain_last() }

  source = seen.source.id.value
  nearby = seen.nearby
  (total, is_support_cut_short, is_conflict_check_cut_short, shown) = request.compute(() => {
    ranking = bridge.candidates(nearby.links, source, nearby.targets, nearby.depth, include_pending)
    all = ranking.best_first
    page = all[min(window.offset, all.size)..].first_items(window.limit)
    (all.size, ranking.is_support_cut_short, ranking.is_conflict_check_cut_short, copy page)
  })

  spec followed = network.followed(nearby.links, include_pending)
  prove every candidate in shown { candidate.is_reached(source, followed, nearby.depth) }

  ids = shown.flat_map(candidate => suggestion.senses_named(candidate))
  rows = corrections.senses_as_of(reader, seen.last_correction)
  loaded = senses.Loaded(db.all<Sense>(senses.with_ids(rows, ids)))
  candidates = shown.map(candidate => suggestion.of(candidate, loaded))

  prove every i, one in candidates { one.follows(source, followed) } by {
    suggestion.follows_as_shown(one, shown[i], source, followed, nearby.depth)
  }

  Translations {
    source: seen.source,
    searched_links: nearby.depth,
    is_support_cut_short,
    is_conflict_check_cut_short,
    total,
    candidates,
  }
}

// An uncertain word is never shown above one that isn't.
spec fn Translations.has_uncertain_last(self) -> Bool {
  every j, later in @candidates {
    every i in 0..j {
      @candidates[i].verdict != :uncertain or later.verdict == :uncertain
    }
  }
}

// Every suggestion is one of the wanted senses, and all its routes follow links that were loaded
// and may be followed.
spec fn Translations.rests_on(self, nearby: Neighborhood, include_pending: Bool) -> Bool {
  every one in @candidates {
    nearby.targets.has(one.sense.id.value)
      and one.follows(@source.id.value, network.followed(nearby.links, include_pending))
      and one.is_judged_fairly()
      and one.is_supported_fairly()
  }
}
