// Upgrades databases that older versions wrote.
import keys
import unicode
import server/scenarios
import server/test_db
import ./main as server
import ./scene { add_person, admin, outcome }
import ./text

with scenarios
with Keys, keys.KeyChecks = scene.fake_keys()

// The server isn't started, since that would upgrade the database.
fn with_database_before(version: Version, steps: fn()) {
  test_db.run(server.main, steps_of(Version.all[..Int(version)]), autostart: false, steps)
}

// Runs the server on a database from before it refused such rows, with one link that was stored
// as approved by someone in this role.
fn with_old_approval(role: Str, steps: fn()) {
  with_database_before(:guarded_approvals, () => {
    expect outcome("insert into account (name, role) values ('rex', {role})") == "done"
    expect outcome("""
      insert into sense (language, term, term_key, definition, register, author_id)
      values ('en', 'x', 'x', 'x', 'clinical', 1), ('de', 'x', 'x', 'x', 'clinical', 1)
      """)
      == "done"
    expect outcome("""
      insert into link (from_id, to_id, relation, author_id, status, approved_by)
      values (1, 2, 'equal', 1, 'approved', 2)
      """)
      == "done"
    steps()
  })
}

fn start_server() {
  scenarios.start([])
  expect scenarios.becomes_true(10s, () => admin().get("/healthz").end is :status(200))
}

test "an upgrade keeps a reviewer's approval" {
  with_old_approval("reviewer", () => {
    start_server()
    expect admin().get("/senses/1/translations?to=de").text_at("candidates.0.verdict") == "exact"
  })
}

test "an upgrade stops at a reader's approval, until that link is rejected" {
  with_old_approval("reader", () => {
    refused = scenarios.run_command("")
    expect refused.exit_code == 2 and refused.stderr.contains("approver_is_a_reviewer")

    expect outcome("update link set status = 'rejected', rejected_by = 1") == "done"
    start_server()
    expect admin().get("/senses/1/translations?to=de").int_at("total") == 0
  })
}

test "an upgrade ends a stored token of the first admin's, and no other" {
  with_database_before(:unstored_admin_token, () => {
    expect outcome("insert into account (name, role) values ('bo', 'admin')") == "done"
    expect outcome("update account set token_hash = convert_to(name, 'UTF8')") == "done"
    start_server()
    expect test_db.rows("select name from account where token_hash is not null") == [[some("bo")]]
    expect outcome("update account set token_hash = 'x' where id = 1")
      .contains("first_admin_has_no_stored_token")
  })
}

test "an upgrade gives each stored term the key that it's now looked up by" {
  with_database_before(:keys_as_read, () => {
    marks = ["Default_Ignorable_Code_Point", "Z", "P"].flat_map(kind => scene.chars_that_are(kind))
    signs = ["Script=Latin", "Lm", "Mn"].flat_map(kind => scene.chars_that_are(kind))
      + List.filled_by(0x100, i => Char(u32(0xff00 + i)))
    terms = marks.map(c => "{c} CO{c}\u{302}te{c}{c}x {c}")
      + signs.map(c => "{c} {c}\u{301} {c}\u{307} İ{c} ı{c}\u{307}")
    old_keys = terms.map(term => unicode.name_key(term))
    expect outcome("""
      insert into sense (language, term, term_key, definition, register, author_id)
      select 'fr', term, term_key, 'x', 'clinical', 1
      from unnest({terms}::text[], {old_keys}::text[]) as given (term, term_key)
      """)
      == "done"

    start_server()
    expect test_db.rows("select term_key from sense order by id").filter_map(row => copy row[0])
      == terms.map(term => text.lookup_key(term))
  })
}

test "a stored term is found by ordinary typing after an upgrade, and shown as it was entered" {
  with_database_before(:keys_as_typed, () => {
    terms: List<Text> = ["Crohn’s disease", "м'яз", "ＭＲＩ", "İnme", "ağrı", "HIV", "fièvre"]
    old_keys = terms.map(term => unicode.name_key(term))
    expect outcome("""
      insert into sense (language, term, term_key, definition, register, author_id)
      select 'tr', term, term_key, 'x', 'clinical', 1
      from unnest({terms}::text[], {old_keys}::text[]) as given (term, term_key)
      """)
      == "done"

    start_server()
    for i, typed in ["crohn's disease", "м\u{2bc}яз", "mri", "inme", "AĞRI", "hiv"] {
      term = typed.percent_encode()
      (senses, translations) =
        (admin().get("/senses?term={term}"), admin().get("/translations?from=tr&to=en&term={term}"))
      expect senses.int_at("items.size") == 1 and senses.text_at("items.0.term") == terms[i]
      expect translations.text_at("items.0.source.term") == terms[i]
    }

    for typed in ["agri", "fievre"] {
      expect admin().get("/senses?term={typed}").int_at("items.size") == 0
    }
  })
}

// Runs the server on a database from before it recorded who made a correction, and when. Import 1
// has the pending links 1, between senses 1 and 2, and 2, between 3 and 4. Link 3 joins 2 and 3,
// and is rejected. Sense 2 has been corrected, and the import's author is the admin.
fn with_old_correction(steps: fn()) {
  with_database_before(:tracked_corrections, () => {
    expect outcome("""
      with senses as (
          insert into sense (language, term, term_key, definition, register, author_id)
          select unnest(array['en', 'de', 'fr', 'es']), 'x', 'x', 'x', 'clinical', 1),
        imports as (insert into import (author_id) values (1)),
        corrections as (insert into correction values (1, 2, 'y', 'x'))
      insert into link (from_id, to_id, relation, author_id, import_id, import_row)
      values (1, 2, 'equal', 1, 1, 2), (3, 4, 'equal', 1, 1, 3), (2, 3, 'equal', 1, 1, 4)
      """)
      == "done"
    expect outcome("update link set status = 'rejected', rejected_by = 1 where id = 3") == "done"
    start_server()
    steps()
  })
}

test "after an upgrade, a link with an old correction has to be proposed again" {
  with_old_correction(() => {
    rex = add_person("rex", "reviewer")
    expect [1, 2, 3].map(id => rex.get("/links/{id}").int_at("corrections")) == [1, 0, 1]
    expect rex.post("/links/1/approve?corrections=1", "").text_at("code") == "unknown_corrector"
    expect rex.post("/links/3/approve", "").text_at("code") == "already_decided"
    expect outcome("update link set status = 'approved', approved_by = 2 where id = 1")
      == "no_approval_of_own_words"
    expect rex.post("/imports/1/approve", "").text_at("code") == "read_again"
    expect rex.post("/imports/1/approve?corrections=1", "").int_at("changed") == 1
    expect rex.get("/links/1").text_at("status") == "pending"

    expect admin().post("/imports/1/withdraw", "").int_at("changed") == 1
    expect scene.upload(admin(), "from_id,relation,to_id\n1,equal,2").int_at("links_added") == 1
    expect rex.post("/imports/2/approve", "").int_at("changed") == 1
  })
}

test "after an upgrade, an old rejection stands until a new correction" {
  with_old_correction(() => {
    sheet = "from_id,relation,to_id\n2,equal,3"
    expect scene.upload(admin(), sheet).text_at("skipped.0.reason") == "rejected"
    expect scene.correct_term(admin(), each(2, 3), "z").status() == 200
    expect scene.upload(admin(), sheet).int_at("links_added") == 1
  })
}
