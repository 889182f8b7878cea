// What the database refuses by itself, whichever program sends the statement.
import keys
import sql
import unicode
import server/scenarios
import server/test_db
import ./main as server
import ./scene { add_person, admin, enter_sense, propose, with_server }
import ./text

with scenarios
with Keys, keys.KeyChecks = scene.fake_keys()

// Account 2 is a contributor, 3 a reviewer and 4 a reader. Link 1 joins senses 1 and 2, and is
// approved. Link 2 joins 2 and 3, and is pending. Sense 4 has no link.
fn with_glossary(steps: fn()) {
  with_server(() => {
    (ann, rex) = (add_person("ann", "contributor"), add_person("rex", "reviewer"))
    _ = add_person("ida", "reader")
    for language in ["en", "de", "fr", "es"] { _ = enter_sense(ann, language, "x") }
    _ = (propose(ann, 1, "equal", 2), propose(ann, 2, "equal", 3))
    expect rex.post("/links/1/approve", "").status() == 200
    steps()
  })
}

// Returns "done", or else the refusal's words, which name the rule.
fn outcome(statement: sql.Statement) -> Text {
  with db.Pool = db.new_pool(), db.Db = test_db.of_scene() {
    changed = db.execute(statement) catch e {
      return "{e.detail()}".trim_prefix("it broke the rule ")
    }

    if changed > 0 { "done" } else { "no rows" }
  }
}

fn add_link(status: Str, approved_by: Int?, rejected_by: Int?) -> Text {
  outcome("""
    insert into link (from_id, to_id, relation, author_id, status, approved_by, rejected_by)
    values (3, 4, 'equal', 2, {status}, {approved_by}, {rejected_by})
    """)
}

test "a new link is pending and unsigned" {
  with_glossary(() => {
    for (status, approved_by, rejected_by) in [
      ("approved", some(4), none),
      ("approved", some(3), none),
      ("pending", some(3), none),
      ("pending", none, some(3)),
      ("rejected", none, none),
    ] {
      expect add_link(status, approved_by, rejected_by) == "new_link_awaits_review"
    }

    expect add_link("pending", none, none) == "done"
  })
}

test "a link's signatures are given with its decisions, and never change" {
  with_glossary(() => {
    rule = "link_is_signed_as_it_is_decided"
    expect outcome("update link set approved_by = 4 where id = 1") == rule
    expect outcome("update link set approved_by = 1 where id = 1") == rule
    expect outcome("update link set approved_by = 3 where id = 2") == rule
    expect outcome("update link set rejected_by = 3 where id = 1") == rule
    expect outcome("update link set status = 'rejected', approved_by = null where id = 1") == rule
    expect outcome("update link set status = 'rejected', rejected_by = 3 where id = 1") == "done"
    expect outcome("update link set rejected_by = 1 where id = 1") == rule
  })
}

test "a reader can't become a link's approver by a change of accounts" {
  with_glossary(() => {
    expect outcome("update account set role = 'reviewer' where id = 4") == "account_keeps_its_role"
    expect outcome("update account set role = 'reader' where id = 3") == "approver_is_a_reviewer"
    expect outcome("update account set id = 9 where id = 4") == "account_keeps_its_role"
    expect outcome("""
      with gone as (delete from account where id = 3 returning id)
      insert into account (id, name, role) select id, 'ida', 'reader' from gone
      """)
      == "approver_is_a_reviewer"

    // Revoking a reviewer's token leaves their approvals.
    expect admin().delete("/accounts/3/token").status() == 204
    expect admin().get("/links/1").text_at("status") == "approved"
  })
}

test "a sense keeps its key, its id and its author, and a link keeps its id" {
  with_glossary(() => {
    rule = "sense_changes_only_its_words"
    expect outcome("update sense set term_key = 'flu' where id = 1") == rule
    expect outcome("update sense set id = 9 where id = 4") == rule
    expect outcome("update sense set author_id = 1 where id = 1") == rule
    expect outcome("update link set id = 9 where id = 1") == "link_keeps_its_id"
    expect outcome("update sense set is_retired = true where id = 4") == "done"
  })
}

// Changes a sense's term to "flu", with a record that it was `recorded_term`.
fn reword(id: Int, recorded_term: Str = "x") -> Text {
  outcome("""
    with recorded as (
      insert into correction (number, sense_id, old_term, old_definition)
      select (select count(*) + 1 from correction), id, {recorded_term}, definition
      from sense where id = {id})
    update sense set term = 'flu', term_key = 'flu' where id = {id}
    """)
}

test "a sense is reworded only with a record of its old words, and never under an approval" {
  with_glossary(() => {
    for id in [1, 2] {
      expect reword(id).starts_with("a sense with an approved link can't be reworded")
    }

    rule = "sense_is_reworded_on_record"
    expect reword(3, recorded_term: "y") == rule
    expect reword(3) == "done"

    // An earlier record of the same words won't do.
    expect admin().post("/senses/3/correct", `{"term":"x"}`).status() == 200
    expect outcome("update sense set term = 'flu', term_key = 'flu' where id = 3") == rule
  })
}

test "an imported link stays in its import and its row, and has the import's author" {
  with_glossary(() => {
    expect scene.upload(admin(), "from_id,relation,to_id\n3,equal,4").status() == 201
    rule = "link_keeps_its_import"
    expect outcome("update link set import_id = null, import_row = null where id = 3") == rule
    expect outcome("update link set import_row = 9 where id = 3") == rule
    expect outcome("update import set author_id = 2").contains("import_has_one_author")
    expect outcome("insert into import (author_id) values (2)") == "done"
    expect outcome("update link set import_id = 2, import_row = 2 where id = 2") == rule
  })
}

test "a link isn't approved in the name of someone who changed either of its senses" {
  with_glossary(() => {
    _ = propose(add_person("bo", "contributor"), 3, "equal", 4)
    expect scene.correct_term(admin(), each(3, 4), "y").status() == 200
    expect outcome("update link set status = 'approved', approved_by = 1 where id = 3")
      == "no_approval_of_own_words"
    expect outcome("update link set status = 'approved', approved_by = 3 where id = 3") == "done"
  })
}

test "a link keeps its places among the corrections" {
  with_glossary(() => {
    expect outcome("update link set proposed_after = 9") == "link_keeps_when_it_was_proposed"
    expect admin().post("/links/1/reject", "").status() == 200
    for id in [1, 2] {
      expect outcome("update link set rejected_after = 9 where id = {id}")
        == "link_keeps_when_it_was_rejected"
    }
  })
}

test "no sense or link is deleted, even to be put back with other words" {
  with_glossary(() => {
    for id in [1, 2] {
      expect outcome("delete from link where id = {id}") == "link_is_never_deleted"
    }

    expect outcome("delete from sense where id = 4") == "sense_is_never_deleted"
    expect outcome("""
      with gone as (delete from sense where id = 1 returning id)
      insert into sense (id, language, term, term_key, definition, register, author_id)
      select id, 'en', 'flu', 'flu', 'flu', 'clinical', 2 from gone
      """)
      == "sense_is_never_deleted"
    expect outcome("truncate link") == "it failed"  // This refusal doesn't name its rule.
    expect admin().get("/links").int_at("items.size") == 2
  })
}

// A column that's added later fails this, until it has a rule or is listed as one that may change.
test "every column of a sense and a link has been given a rule" {
  with_server(() => {
    columns = test_db.rows("""
      select string_agg(column_name, ' ' order by ordinal_position) from information_schema.columns
      where table_name in ('link', 'sense') group by table_name order by table_name
      """)
    expect columns.map(row => row[0] else "") == [
      "id from_id to_id relation status author_id approved_by rejected_by import_id import_row proposed_after rejected_after",
      "id language term term_key definition register author_id is_retired",
    ]
  })
}

// Runs the server on a database from before it refused such rows, with one link that was stored
// as approved by someone in this role.
fn with_old_approval(role: Str, steps: fn()) {
  test_db.run(server.main, Migrations.steps[..12], autostart: false, () => {
    expect outcome("insert into account (name, role) values ('rex', {role})") == "done"
    expect outcome("""
      insert into sense (language, term, term_key, definition, register, author_id)
      values ('en', 'x', 'x', 'x', 'clinical', 1), ('de', 'x', 'x', 'x', 'clinical', 1)
      """)
      == "done"
    expect outcome("""
      insert into link (from_id, to_id, relation, author_id, status, approved_by)
      values (1, 2, 'equal', 1, 'approved', 2)
      """)
      == "done"
    steps()
  })
}

fn start_server() {
  scenarios.start([])
  expect scenarios.becomes_true(10s, () => admin().get("/healthz").end is :status(200))
}

test "an upgrade keeps a reviewer's approval" {
  with_old_approval("reviewer", () => {
    start_server()
    expect admin().get("/senses/1/translations?to=de").text_at("candidates.0.verdict") == "exact"
  })
}

test "an upgrade stops at a reader's approval, until that link is rejected" {
  with_old_approval("reader", () => {
    refused = scenarios.run_command("")
    expect refused.exit_code == 2 and refused.stderr.contains("approver_is_a_reviewer")

    expect outcome("update link set status = 'rejected', rejected_by = 1") == "done"
    start_server()
    expect admin().get("/senses/1/translations?to=de").int_at("total") == 0
  })
}

test "an upgrade ends a stored token of the first admin's, and no other" {
  test_db.run(server.main, Migrations.steps[..21], autostart: false, () => {
    expect outcome("insert into account (name, role) values ('bo', 'admin')") == "done"
    expect outcome("update account set token_hash = convert_to(name, 'UTF8')") == "done"
    start_server()
    expect test_db.rows("select name from account where token_hash is not null") == [[some("bo")]]
    expect outcome("update account set token_hash = 'x' where id = 1")
      .contains("first_admin_has_no_stored_token")
  })
}

test "an upgrade gives each stored term the key that it's now looked up by" {
  test_db.run(server.main, Migrations.steps[..22], autostart: false, () => {
    marks = ["Default_Ignorable_Code_Point", "Z", "P"].flat_map(kind => scene.chars_that_are(kind))
    signs = ["Script=Latin", "Lm", "Mn"].flat_map(kind => scene.chars_that_are(kind))
      + List.filled_by(0x100, i => Char(u32(0xff00 + i)))
    terms = marks.map(c => "{c} CO{c}\u{302}te{c}{c}x {c}")
      + signs.map(c => "{c} {c}\u{301} {c}\u{307} İ{c} ı{c}\u{307}")
    old_keys = terms.map(term => unicode.name_key(term))
    expect outcome("""
      insert into sense (language, term, term_key, definition, register, author_id)
      select 'fr', term, term_key, 'x', 'clinical', 1
      from unnest({terms}::text[], {old_keys}::text[]) as given (term, term_key)
      """)
      == "done"

    start_server()
    expect test_db.rows("select term_key from sense order by id").filter_map(row => copy row[0])
      == terms.map(term => text.lookup_key(term))
  })
}

test "a stored term is found by ordinary typing after an upgrade, and shown as it was entered" {
  test_db.run(server.main, Migrations.steps[..25], autostart: false, () => {
    terms: List<Text> = ["Crohn’s disease", "м'яз", "ＭＲＩ", "İnme", "ağrı", "HIV", "fièvre"]
    old_keys = terms.map(term => unicode.name_key(term))
    expect outcome("""
      insert into sense (language, term, term_key, definition, register, author_id)
      select 'tr', term, term_key, 'x', 'clinical', 1
      from unnest({terms}::text[], {old_keys}::text[]) as given (term, term_key)
      """)
      == "done"

    start_server()
    for i, typed in ["crohn's disease", "м\u{2bc}яз", "mri", "inme", "AĞRI", "hiv"] {
      term = typed.percent_encode()
      (senses, translations) =
        (admin().get("/senses?term={term}"), admin().get("/translations?from=tr&to=en&term={term}"))
      expect senses.int_at("items.size") == 1 and senses.text_at("items.0.term") == terms[i]
      expect translations.text_at("items.0.source.term") == terms[i]
    }

    for typed in ["agri", "fievre"] {
      expect admin().get("/senses?term={typed}").int_at("items.size") == 0
    }
  })
}

// Runs the server on a database from before it recorded who made a correction, and when. Import 1
// has the pending links 1, between senses 1 and 2, and 2, between 3 and 4. Link 3 joins 2 and 3,
// and is rejected. Sense 2 has been corrected, and the import's author is the admin.
fn with_old_correction(steps: fn()) {
  test_db.run(server.main, Migrations.steps[..37], autostart: false, () => {
    expect outcome("""
      with senses as (
          insert into sense (language, term, term_key, definition, register, author_id)
          select unnest(array['en', 'de', 'fr', 'es']), 'x', 'x', 'x', 'clinical', 1),
        imports as (insert into import (author_id) values (1)),
        corrections as (insert into correction values (1, 2, 'y', 'x'))
      insert into link (from_id, to_id, relation, author_id, import_id, import_row)
      values (1, 2, 'equal', 1, 1, 2), (3, 4, 'equal', 1, 1, 3), (2, 3, 'equal', 1, 1, 4)
      """)
      == "done"
    expect outcome("update link set status = 'rejected', rejected_by = 1 where id = 3") == "done"
    start_server()
    steps()
  })
}

test "after an upgrade, a link with an old correction has to be proposed again" {
  with_old_correction(() => {
    rex = add_person("rex", "reviewer")
    expect [1, 2, 3].map(id => rex.get("/links/{id}").int_at("corrections")) == [1, 0, 1]
    expect rex.post("/links/1/approve?corrections=1", "").text_at("code") == "unknown_corrector"
    expect rex.post("/links/3/approve", "").text_at("code") == "already_decided"
    expect outcome("update link set status = 'approved', approved_by = 2 where id = 1")
      == "no_approval_of_own_words"
    expect rex.post("/imports/1/approve", "").text_at("code") == "read_again"
    expect rex.post("/imports/1/approve?corrections=1", "").int_at("changed") == 1
    expect rex.get("/links/1").text_at("status") == "pending"

    expect admin().post("/imports/1/withdraw", "").int_at("changed") == 1
    expect scene.upload(admin(), "from_id,relation,to_id\n1,equal,2").int_at("links_added") == 1
    expect rex.post("/imports/2/approve", "").int_at("changed") == 1
  })
}

test "after an upgrade, an old rejection stands until a new correction" {
  with_old_correction(() => {
    sheet = "from_id,relation,to_id\n2,equal,3"
    expect scene.upload(admin(), sheet).text_at("skipped.0.reason") == "rejected"
    expect scene.correct_term(admin(), each(2, 3), "z").status() == 200
    expect scene.upload(admin(), sheet).int_at("links_added") == 1
  })
}
