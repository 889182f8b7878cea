// What the database refuses by itself, whichever program sends the statement.
import keys
import server/scenarios
import server/test_db
import ../scene { add_person, admin, enter_sense, outcome, propose, with_server }

with scenarios
with Keys, keys.KeyChecks = scene.fake_keys()

// Account 2 is a contributor, 3 a reviewer and 4 a reader. Link 1 joins senses 1 and 2, and is
// approved. Link 2 joins 2 and 3, and is pending. Sense 4 has no link.
fn with_glossary(steps: fn()) {
  with_server(() => {
    (ann, rex) = (add_person("ann", "contributor"), add_person("rex", "reviewer"))
    _ = add_person("ida", "reader")
    for language in ["en", "de", "fr", "es"] { _ = enter_sense(ann, language, "x") }
    _ = (propose(ann, 1, "equal", 2), propose(ann, 2, "equal", 3))
    expect rex.post("/links/1/approve", "").status() == 200
    steps()
  })
}

fn add_link(status: Str, approved_by: Int?, rejected_by: Int?) -> Text {
  outcome("""
    insert into link (from_id, to_id, relation, author_id, status, approved_by, rejected_by)
    values (3, 4, 'equal', 2, {status}, {approved_by}, {rejected_by})
    """)
}

test "a new link is pending and unsigned" {
  with_glossary(() => {
    for (status, approved_by, rejected_by) in [
      ("approved", some(4), none),
      ("approved", some(3), none),
      ("pending", some(3), none),
      ("pending", none, some(3)),
      ("rejected", none, none),
    ] {
      expect add_link(status, approved_by, rejected_by) == "new_link_awaits_review"
    }

    expect add_link("pending", none, none) == "done"
  })
}

test "the database refuses to change what a link says" {
  with_glossary(() => {
    rule = "link_is_never_reworded"
    expect outcome("update link set relation = 'broader' where id = 2") == rule
    expect outcome("update link set from_id = 4 where id = 2") == rule
    expect outcome("update link set to_id = 4 where id = 2") == rule
    expect outcome("update link set author_id = 1 where id = 2") == rule
    expect outcome("update link set relation = relation where id = 2") == "done"
  })
}

fn approve(id: Int, approved_by: Int?) -> Text {
  outcome("update link set status = 'approved', approved_by = {approved_by} where id = {id}")
}

test "the database refuses an approval that no other reviewer gave, or that revives a link" {
  with_glossary(() => {
    expect propose(admin(), 3, "equal", 4).int_at("id") == 3
    expect approve(3, none).contains("approval_is_signed")
    expect approve(3, 1).contains("no_self_approval")
    expect approve(3, 2) == "link_moves_through_review"
    expect approve(3, 3) == "done"
    expect outcome("update link set status = 'rejected', rejected_by = 3 where id = 3") == "done"
    expect approve(3, 3) == "link_moves_through_review"
    expect outcome("update link set status = 'approved', rejected_by = null where id = 3")
      == "link_moves_through_review"
  })
}

test "a link's signatures are given with its decisions, and never change" {
  with_glossary(() => {
    rule = "link_is_signed_as_it_is_decided"
    expect outcome("update link set approved_by = 4 where id = 1") == rule
    expect outcome("update link set approved_by = 1 where id = 1") == rule
    expect outcome("update link set approved_by = 3 where id = 2") == rule
    expect outcome("update link set rejected_by = 3 where id = 1") == rule
    expect outcome("update link set status = 'rejected', approved_by = null where id = 1") == rule
    expect outcome("update link set status = 'rejected', rejected_by = 3 where id = 1") == "done"
    expect outcome("update link set rejected_by = 1 where id = 1") == rule
  })
}

test "a reader can't become a link's approver by a change of accounts" {
  with_glossary(() => {
    expect outcome("update account set role = 'reviewer' where id = 4") == "account_keeps_its_role"
    expect outcome("update account set role = 'reader' where id = 3") == "approver_is_a_reviewer"
    expect outcome("update account set id = 9 where id = 4") == "account_keeps_its_role"
    expect outcome("""
      with gone as (delete from account where id = 3 returning id)
      insert into account (id, name, role) select id, 'ida', 'reader' from gone
      """)
      == "approver_is_a_reviewer"

    // Revoking a reviewer's token leaves their approvals.
    expect admin().delete("/accounts/3/token").status() == 204
    expect admin().get("/links/1").text_at("status") == "approved"
  })
}

test "a sense keeps its key, its id and its author, and a link keeps its id" {
  with_glossary(() => {
    rule = "sense_changes_only_its_words"
    expect outcome("update sense set term_key = 'flu' where id = 1") == rule
    expect outcome("update sense set id = 9 where id = 4") == rule
    expect outcome("update sense set author_id = 1 where id = 1") == rule
    expect outcome("update link set id = 9 where id = 1") == "link_keeps_its_id"
    expect outcome("update sense set is_retired = true where id = 4") == "done"
  })
}

test "the database refuses to reword a sense, other than by a correction" {
  with_glossary(() => {
    unrecorded = "sense_is_reworded_on_record"
    expect outcome("update sense set term = 'flu' where id = 4") == unrecorded
    expect outcome("update sense set definition = 'A chill' where id = 4") == unrecorded
    rule = "sense_changes_only_its_words"
    expect outcome("update sense set language = 'de' where id = 4") == rule
    expect outcome("update sense set register = 'everyday' where id = 4") == rule
    expect outcome("update sense set term = term where id = 4") == "done"
  })
}

// Changes a sense's term to "flu", with a record that it was `recorded_term`.
fn reword(id: Int, recorded_term: Str = "x") -> Text {
  outcome("""
    with recorded as (
      insert into correction (number, sense_id, old_term, old_definition)
      select (select count(*) + 1 from correction), id, {recorded_term}, definition
      from sense where id = {id})
    update sense set term = 'flu', term_key = 'flu' where id = {id}
    """)
}

test "a sense is reworded only with a record of its old words, and never under an approval" {
  with_glossary(() => {
    for id in [1, 2] {
      expect reword(id).starts_with("a sense with an approved link can't be reworded")
    }

    rule = "sense_is_reworded_on_record"
    expect reword(3, recorded_term: "y") == rule
    expect reword(3) == "done"

    // An earlier record of the same words won't do.
    expect admin().post("/senses/3/correct", `{"term":"x"}`).status() == 200
    expect outcome("update sense set term = 'flu', term_key = 'flu' where id = 3") == rule
  })
}

test "an imported link stays in its import and its row, and has the import's author" {
  with_glossary(() => {
    expect scene.upload(admin(), "from_id,relation,to_id\n3,equal,4").status() == 201
    rule = "link_keeps_its_import"
    expect outcome("update link set import_id = null, import_row = null where id = 3") == rule
    expect outcome("update link set import_row = 9 where id = 3") == rule
    expect outcome("update import set author_id = 2").contains("import_has_one_author")
    expect outcome("insert into import (author_id) values (2)") == "done"
    expect outcome("update link set import_id = 2, import_row = 2 where id = 2") == rule
  })
}

test "a link isn't approved in the name of someone who changed either of its senses" {
  with_glossary(() => {
    _ = propose(add_person("bo", "contributor"), 3, "equal", 4)
    expect scene.correct_term(admin(), each(3, 4), "y").status() == 200
    expect approve(3, 1) == "no_approval_of_own_words"
    expect approve(3, 3) == "done"
  })
}

test "a link keeps its places among the corrections" {
  with_glossary(() => {
    expect outcome("update link set proposed_after = 9") == "link_keeps_when_it_was_proposed"
    expect admin().post("/links/1/reject", "").status() == 200
    for id in [1, 2] {
      expect outcome("update link set rejected_after = 9 where id = {id}")
        == "link_keeps_when_it_was_rejected"
    }
  })
}

test "no sense or link is deleted, even to be put back with other words" {
  with_glossary(() => {
    for id in [1, 2] {
      expect outcome("delete from link where id = {id}") == "link_is_never_deleted"
    }

    expect outcome("delete from sense where id = 4") == "sense_is_never_deleted"
    expect outcome("""
      with gone as (delete from sense where id = 1 returning id)
      insert into sense (id, language, term, term_key, definition, register, author_id)
      select id, 'en', 'flu', 'flu', 'flu', 'clinical', 2 from gone
      """)
      == "sense_is_never_deleted"
    expect outcome("truncate link") == "it failed"  // This refusal doesn't name its rule.
    expect admin().get("/links").int_at("items.size") == 2
  })
}

// A column that's added later fails this, until it has a rule or is listed as one that may change.
test "every column of a sense and a link has been given a rule" {
  with_server(() => {
    columns = test_db.rows("""
      select string_agg(column_name, ' ' order by ordinal_position) from information_schema.columns
      where table_name in ('link', 'sense') group by table_name order by table_name
      """)
    expect columns.map(row => row[0] else "") == [
      "id from_id to_id relation status author_id approved_by rejected_by import_id import_row proposed_after rejected_after",
      "id language term term_key definition register author_id is_retired",
    ]
  })
}

// A rule that's added or dropped fails this, until it and rules.stet say so.
test "the rules in force are those of rules.stet" {
  with_server(() => {
    names = test_db.rows("""
      select substring(tgname from '^st_rule_(.*)_[0-9]+$') from pg_trigger where not tgisinternal
      union select conname::text from pg_constraint
        where connamespace = current_schema()::regnamespace and contype in ('c', 'f')
          and conname !~ '_(check|fkey)$'
      union select indexname::text from pg_indexes
        where schemaname = current_schema() and indexdef like 'CREATE UNIQUE%'
          and indexname !~ '_p?key$'
      """)
    expect names.filter_map(row => copy row[0]).sorted() == [
      "account_keeps_its_role",
      "approval_is_signed",
      "approved_sense_is_never_reworded",
      "approver_is_a_reviewer",
      "first_admin_has_no_stored_token",
      "import_has_one_author",
      "imported_link_has_a_row",
      "joins_two_senses",
      "link_by_import",
      "link_is_never_deleted",
      "link_is_never_reworded",
      "link_is_signed_as_it_is_decided",
      "link_keeps_its_id",
      "link_keeps_its_import",
      "link_keeps_when_it_was_proposed",
      "link_keeps_when_it_was_rejected",
      "link_moves_through_review",
      "new_link_awaits_review",
      "new_link_has_no_retired_sense",
      "no_approval_of_own_words",
      "no_self_approval",
      "one_live_link",
      "retired_sense_is_unlinked",
      "sense_changes_only_its_words",
      "sense_is_never_deleted",
      "sense_is_reworded_on_record",
    ]
  })
}
