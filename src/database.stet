// The migrations, which make the tables. `stet test` checks every statement in the program against
// them.
//
// This file is a history. Today's rules are in src/database/rules.stet, and each `db_rules` step
// that's written out here has since been dropped.
import server/db
import server/db_rules
import server/idempotency_sql
import ./database/rules

pub type Migrations {}

// At startup the server runs any of these versions' steps that it hasn't run before. To change a
// table, add a version at the end, and never edit a step that has run. For a rule that spans rows,
// such as a total, write it in src/database/rules.stet, and add it as a step
// (`stet doc SQL-RULES.checked`).
pub Migrations is db.Schema { steps = steps_of(Version.all) }

// Each version of the database, oldest first, and the steps that make it from the one before.
table Version          | steps: List<db.Step> {
  first                | first_tables
  guarded_approvals    | guard_approvals
  unstored_admin_token | end_stored_admin_token
  keys_as_read         | key_terms_as_read
  keys_as_typed        | key_terms_as_typed
  imports              | add_imports
  corrections          | allow_corrections
  tracked_corrections  | track_corrections
}

fn steps_of(versions: [Version]) -> List<db.Step> {
  versions.flat_map(version => copy version.steps)
}

const first_tables: List<db.Step> = [
  // Another app has another id, so neither starts on the other's database. Only change it if you
  // copy this project to begin a new app.
  db.app_id("4cd1737c1598adcb"),
  idempotency_sql.create_table,
  db.step(
    "create_account",
    """
      create table account (
        id bigserial primary key,
        name text not null,
        role text not null check (role in ('reader', 'contributor', 'reviewer', 'admin')),
        token_hash bytea unique);
      insert into account (name, role) values ('admin', 'admin')
      """,
  ),
  // `term_key` is the term's `text.lookup_key`, and is only for looking senses up.
  db.step(
    "create_sense",
    """
      create table sense (
        id bigserial primary key,
        language text not null,
        term text not null,
        term_key text not null,
        definition text not null,
        register text not null check (register in ('everyday', 'clinical')),
        author_id bigint not null references account);
      create index sense_by_term on sense (term_key, language);
      create index sense_by_language on sense (language, id)
      """,
  ),
  db_rules.on_update(
    "sense_is_never_reworded",
    "sense",
    """
      new.language = old.language and new.term = old.term and new.definition = old.definition
        and new.register = old.register
      """,
  ),
  // A pair of senses has one live link at most, so a repeat can't pass for more support.
  db.step(
    "create_link",
    """
      create table link (
        id bigserial primary key,
        from_id bigint not null references sense,
        to_id bigint not null references sense,
        relation text not null check (relation in ('equal', 'broader', 'narrower')),
        status text not null default 'pending'
          check (status in ('pending', 'approved', 'rejected', 'withdrawn')),
        author_id bigint not null references account,
        approved_by bigint references account,
        rejected_by bigint references account,
        constraint joins_two_senses check (from_id <> to_id));
      create unique index one_live_link on link (least(from_id, to_id), greatest(from_id, to_id))
        where status in ('pending', 'approved');
      create index link_by_from on link (from_id);
      create index link_by_to on link (to_id);
      create index link_by_status on link (status, id)
      """,
  ),
  rules.link_is_never_reworded,
  db.step(
    "check_approvals",
    """
      alter table link
        add constraint approval_is_signed check (status <> 'approved' or approved_by is not null),
        add constraint no_self_approval check (approved_by <> author_id)
      """,
  ),
  rules.link_moves_through_review,
  db.step("add_retired", "alter table sense add is_retired boolean not null default false"),
  rules.retired_sense_is_unlinked,
  rules.new_link_has_no_retired_sense,
]

// Closes the ways round a reviewer's approval that plain SQL had.
const guard_approvals: List<db.Step> = [
  rules.new_link_awaits_review,
  rules.link_is_signed_as_it_is_decided,
  db.step("index_link_by_approver", "create index link_by_approver on link (approved_by)"),
  rules.approver_is_a_reviewer,
  rules.account_keeps_its_role,
  db_rules.on_update(
    "sense_keeps_its_identity",
    "sense",
    "new.id = old.id and new.term_key = old.term_key and new.author_id = old.author_id",
  ),
  rules.link_keeps_its_id,
  rules.sense_is_never_deleted,
  rules.link_is_never_deleted,
]

const end_stored_admin_token: List<db.Step> = [
  // The first admin's token is a setting. A stored one would outlast a change of that.
  db.step(
    "first_admin_has_no_stored_token",
    """
      update account set token_hash = null where id = 1;
      alter table account
        add constraint first_admin_has_no_stored_token check (id <> 1 or token_hash is null)
      """,
  ),
]

const key_terms_as_read: List<db.Step> = [
  // Earlier keys kept invisible marks, and each kind of space. The rule is lifted to redo them.
  db_rules.drop("sense_keeps_its_identity"),
  db.step(
    "key_terms_as_they_are_read",
    """
      with redone as (
        select id, normalize(btrim(regexp_replace(
          regexp_replace(
            term_key,
            '[\\u00ad\\u034f\\u061c\\u115f\\u1160\\u17b4\\u17b5\\u180b-\\u180f\\u200b-\\u200f'
              || '\\u202a-\\u202e\\u2060-\\u206f\\u3164\\ufe00-\\ufe0f\\ufeff\\uffa0\\ufff0-\\ufff8'
              || '\\U0001bca0-\\U0001bca3\\U0001d173-\\U0001d17a\\U000e0000-\\U000e0fff]',
            '', 'g'),
          '[ \\u00a0\\u1680\\u2000-\\u200a\\u2028\\u2029\\u202f\\u205f\\u3000]+', ' ', 'g'))) as term_key
        from sense)
      update sense set term_key = redone.term_key from redone
      where sense.id = redone.id and sense.term_key <> redone.term_key
      """,
  ),
  db_rules.on_update(
    "sense_keeps_its_id_key_and_author",
    "sense",
    "new.id = old.id and new.term_key = old.term_key and new.author_id = old.author_id",
  ),
]

const key_terms_as_typed: List<db.Step> = [
  // Earlier keys told apart the apostrophes, the full-width forms, and i, ı and İ.
  db_rules.drop("sense_keeps_its_id_key_and_author"),
  db.step(
    "key_terms_as_they_are_typed",
    """
      with signs as (
        select U&'\\2018\\2019\\02bc\\0131' || string_agg(chr(code + 65248), '' order by code) as pasted,
          repeat(chr(39), 3) || 'i' || string_agg(chr(code), '' order by code) as typed
        from generate_series(33, 126) as code),
      redone as (
        select id, normalize(regexp_replace(
          translate(normalize(term_key, nfd), pasted, typed),
          '(i[\\u0316-\\u033c]*)\\u0307+', '\\1', 'g')) as term_key
        from sense, signs)
      update sense set term_key = redone.term_key from redone
      where sense.id = redone.id and sense.term_key <> redone.term_key
      """,
  ),
  db_rules.on_update(
    "sense_keeps_its_key_id_and_author",
    "sense",
    "new.id = old.id and new.term_key = old.term_key and new.author_id = old.author_id",
  ),
]

const add_imports: List<db.Step> = [
  // A link that an import added has that import's author, and the row that it came from.
  db.step(
    "create_import",
    """
      create table import (
        id bigserial primary key,
        author_id bigint not null references account,
        unique (id, author_id));
      alter table link
        add import_id bigint,
        add import_row bigint,
        add constraint import_has_one_author foreign key (import_id, author_id)
          references import (id, author_id),
        add constraint imported_link_has_a_row check ((import_id is null) = (import_row is null));
      create unique index link_by_import on link (import_id, import_row) where import_id is not null
      """,
  ),
  rules.link_keeps_its_import,
  db.step(
    "index_pending_link_by_import",
    """
      create index pending_link_by_import on link (import_id)
        where import_id is not null and status = 'pending'
      """,
  ),
]

// Narrower rules replace the two that kept a sense's words and its key from ever changing.
const allow_corrections: List<db.Step> = [
  // Each row has the words that a correction replaced. They're numbered in the order of their
  // commits.
  db.step(
    "create_correction",
    """
      create table correction (
        number bigint primary key,
        sense_id bigint not null references sense,
        old_term text not null,
        old_definition text not null);
      create index correction_by_sense on correction (sense_id, number)
      """,
  ),
  rules.sense_is_reworded_on_record,
  rules.approved_sense_is_never_reworded,
  rules.sense_changes_only_its_words,
  db_rules.drop("sense_is_never_reworded"),
  db_rules.drop("sense_keeps_its_key_id_and_author"),
]

// Records who made each correction, and whether it came before a link's proposal or rejection.
const track_corrections: List<db.Step> = [
  // The number of the latest correction when the link was proposed. That isn't known of the links
  // that were stored already, so every correction counts as later.
  db.step("add_proposed_after", "alter table link add proposed_after bigint not null default 0"),
  rules.link_keeps_when_it_was_proposed,
  // The corrections that were stored already have no author, so they may be anyone's.
  db.step(
    "add_correction_author",
    "alter table correction add author_id bigint references account",
  ),
  rules.no_approval_of_own_words,
  // The number of the latest correction when the link was rejected. For one that was rejected
  // already, every correction counts as earlier. If plain SQL leaves it out, every one always
  // will.
  db.step(
    "add_rejected_after",
    """
      alter table link add rejected_after bigint;
      update link set rejected_after = (select coalesce(max(number), 0) from correction)
      where status = 'rejected'
      """,
  ),
  rules.link_keeps_when_it_was_rejected,
]
