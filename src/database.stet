// The tables. `stet test` checks every statement in the program against them.
import server/db
import server/db_rules
import server/idempotency_sql

pub type Migrations {}

// At startup the server runs any of these that it hasn't run before. To change a table, add a step
// at the end, and never edit one that has run. For a rule that spans rows, such as a total, add a
// step from server/db_rules (`stet doc SQL-RULES.checked`).
pub Migrations is db.Schema {
  steps = [
    // Another app has another id, so neither starts on the other's database. Only change it if you
    // copy this project to begin a new app.
    db.app_id("4cd1737c1598adcb"),
    idempotency_sql.create_table,
    db.step(
      "create_account",
      """
        create table account (
          id bigserial primary key,
          name text not null,
          role text not null check (role in ('reader', 'contributor', 'reviewer', 'admin')),
          token_hash bytea unique);
        insert into account (name, role) values ('admin', 'admin')
        """,
    ),
    // `term_key` is the term's `text.lookup_key`, and is only for looking senses up.
    db.step(
      "create_sense",
      """
        create table sense (
          id bigserial primary key,
          language text not null,
          term text not null,
          term_key text not null,
          definition text not null,
          register text not null check (register in ('everyday', 'clinical')),
          author_id bigint not null references account);
        create index sense_by_term on sense (term_key, language);
        create index sense_by_language on sense (language, id)
        """,
    ),
    db_rules.on_update(
      "sense_is_never_reworded",
      "sense",
      """
        new.language = old.language and new.term = old.term and new.definition = old.definition
          and new.register = old.register
        """,
    ),
    // A pair of senses has one live link at most, so a repeat can't pass for more support.
    db.step(
      "create_link",
      """
        create table link (
          id bigserial primary key,
          from_id bigint not null references sense,
          to_id bigint not null references sense,
          relation text not null check (relation in ('equal', 'broader', 'narrower')),
          status text not null default 'pending'
            check (status in ('pending', 'approved', 'rejected', 'withdrawn')),
          author_id bigint not null references account,
          approved_by bigint references account,
          rejected_by bigint references account,
          constraint joins_two_senses check (from_id <> to_id));
        create unique index one_live_link on link (least(from_id, to_id), greatest(from_id, to_id))
          where status in ('pending', 'approved');
        create index link_by_from on link (from_id);
        create index link_by_to on link (to_id);
        create index link_by_status on link (status, id)
        """,
    ),
    db_rules.on_update(
      "link_is_never_reworded",
      "link",
      """
        new.from_id = old.from_id and new.to_id = old.to_id and new.relation = old.relation
          and new.author_id = old.author_id
        """,
    ),
    db.step(
      "check_approvals",
      """
        alter table link
          add constraint approval_is_signed check (status <> 'approved' or approved_by is not null),
          add constraint no_self_approval check (approved_by <> author_id)
        """,
    ),
    db_rules.on_update(
      "link_moves_through_review",
      "link",
      """
        new.status = old.status
          or (old.status in ('pending', 'approved') and new.status = 'rejected')
          or (old.status = 'pending' and new.status = 'withdrawn')
          or (old.status = 'pending' and new.status = 'approved' and exists (
            select 1 from account where id = new.approved_by and role in ('reviewer', 'admin')))
        """,
    ),
    db.step("add_retired", "alter table sense add is_retired boolean not null default false"),
    db_rules.on_update(
      "retired_sense_is_unlinked",
      "sense",
      """
        not new.is_retired or not (
          exists (select 1 from link where from_id = new.id and status in ('pending', 'approved'))
          or exists (select 1 from link where to_id = new.id and status in ('pending', 'approved')))
        """,
      message: "that sense still has a pending or an approved link",
    ),
    db_rules.on_insert(
      "new_link_has_no_retired_sense",
      "link",
      """
        not exists (select 1 from sense where id = new.from_id and is_retired)
          and not exists (select 1 from sense where id = new.to_id and is_retired)
        """,
      message: "a retired sense can't be linked",
    ),
    // The only way to be approved is then the update that `link_moves_through_review` allows.
    db_rules.on_insert(
      "new_link_awaits_review",
      "link",
      "new.status = 'pending' and new.approved_by is null and new.rejected_by is null",
    ),
    db_rules.on_update(
      "link_is_signed_as_it_is_decided",
      "link",
      """
        (new.approved_by is not distinct from old.approved_by
            or (old.status = 'pending' and new.status = 'approved'))
          and (new.rejected_by is not distinct from old.rejected_by
            or (old.status <> 'rejected' and new.status = 'rejected'))
        """,
    ),
    db.step("index_link_by_approver", "create index link_by_approver on link (approved_by)"),
    // Unlike a rule about a write, this also reads the links that were stored before it.
    db_rules.always(
      "approver_is_a_reviewer",
      "link",
      """
        status <> 'approved' or exists (
          select 1 from account where id = link.approved_by and role in ('reviewer', 'admin'))
        """,
    ),
    db_rules.on_update(
      "account_keeps_its_role",
      "account",
      "new.id = old.id and new.role = old.role",
    ),
    // A new `term_key` would show a sense's approved translations under another word.
    db_rules.on_update(
      "sense_keeps_its_identity",
      "sense",
      "new.id = old.id and new.term_key = old.term_key and new.author_id = old.author_id",
    ),
    db_rules.on_update("link_keeps_its_id", "link", "new.id = old.id"),
    db_rules.on_delete("sense_is_never_deleted", "sense", "false"),
    db_rules.on_delete("link_is_never_deleted", "link", "false"),
    // The first admin's token is a setting. A stored one would outlast a change of that.
    db.step(
      "first_admin_has_no_stored_token",
      """
        update account set token_hash = null where id = 1;
        alter table account
          add constraint first_admin_has_no_stored_token check (id <> 1 or token_hash is null)
        """,
    ),
    // Earlier keys kept invisible marks, and each kind of space. The rule is lifted to redo them.
    db_rules.drop("sense_keeps_its_identity"),
    db.step(
      "key_terms_as_they_are_read",
      """
        with redone as (
          select id, normalize(btrim(regexp_replace(
            regexp_replace(
              term_key,
              '[\\u00ad\\u034f\\u061c\\u115f\\u1160\\u17b4\\u17b5\\u180b-\\u180f\\u200b-\\u200f'
                || '\\u202a-\\u202e\\u2060-\\u206f\\u3164\\ufe00-\\ufe0f\\ufeff\\uffa0\\ufff0-\\ufff8'
                || '\\U0001bca0-\\U0001bca3\\U0001d173-\\U0001d17a\\U000e0000-\\U000e0fff]',
              '', 'g'),
            '[ \\u00a0\\u1680\\u2000-\\u200a\\u2028\\u2029\\u202f\\u205f\\u3000]+', ' ', 'g'))) as term_key
          from sense)
        update sense set term_key = redone.term_key from redone
        where sense.id = redone.id and sense.term_key <> redone.term_key
        """,
    ),
    db_rules.on_update(
      "sense_keeps_its_id_key_and_author",
      "sense",
      "new.id = old.id and new.term_key = old.term_key and new.author_id = old.author_id",
    ),
    // Earlier keys told apart the apostrophes, the full-width forms, and i, ı and İ.
    db_rules.drop("sense_keeps_its_id_key_and_author"),
    db.step(
      "key_terms_as_they_are_typed",
      """
        with signs as (
          select U&'\\2018\\2019\\02bc\\0131' || string_agg(chr(code + 65248), '' order by code) as pasted,
            repeat(chr(39), 3) || 'i' || string_agg(chr(code), '' order by code) as typed
          from generate_series(33, 126) as code),
        redone as (
          select id, normalize(regexp_replace(
            translate(normalize(term_key, nfd), pasted, typed),
            '(i[\\u0316-\\u033c]*)\\u0307+', '\\1', 'g')) as term_key
          from sense, signs)
        update sense set term_key = redone.term_key from redone
        where sense.id = redone.id and sense.term_key <> redone.term_key
        """,
    ),
    db_rules.on_update(
      "sense_keeps_its_key_id_and_author",
      "sense",
      "new.id = old.id and new.term_key = old.term_key and new.author_id = old.author_id",
    ),
    // A link that an import added has that import's author, and the row that it came from.
    db.step(
      "create_import",
      """
        create table import (
          id bigserial primary key,
          author_id bigint not null references account,
          unique (id, author_id));
        alter table link
          add import_id bigint,
          add import_row bigint,
          add constraint import_has_one_author foreign key (import_id, author_id)
            references import (id, author_id),
          add constraint imported_link_has_a_row check ((import_id is null) = (import_row is null));
        create unique index link_by_import on link (import_id, import_row) where import_id is not null
        """,
    ),
    // Otherwise a link could be moved into an import after a reviewer had read through it.
    db_rules.on_update(
      "link_keeps_its_import",
      "link",
      """
        new.import_id is not distinct from old.import_id
          and new.import_row is not distinct from old.import_row
        """,
    ),
    db.step(
      "index_pending_link_by_import",
      """
        create index pending_link_by_import on link (import_id)
          where import_id is not null and status = 'pending'
        """,
    ),
    // Each row has the words that a correction replaced. They're numbered in the order of their
    // commits.
    db.step(
      "create_correction",
      """
        create table correction (
          number bigint primary key,
          sense_id bigint not null references sense,
          old_term text not null,
          old_definition text not null);
        create index correction_by_sense on correction (sense_id, number)
        """,
    ),
    db_rules.on_update(
      "sense_is_reworded_on_record",
      "sense",
      """
        (new.term = old.term and new.definition = old.definition) or exists (
          select 1 from correction
          where sense_id = old.id and old_term = old.term and old_definition = old.definition
            and number = (select max(number) from correction where sense_id = old.id))
        """,
    ),
    db_rules.on_update(
      "approved_sense_is_never_reworded",
      "sense",
      """
        (new.term = old.term and new.definition = old.definition) or not (
          exists (select 1 from link where from_id = new.id and status = 'approved')
          or exists (select 1 from link where to_id = new.id and status = 'approved'))
        """,
      message: "a sense with an approved link can't be reworded until a reviewer rejects that link",
    ),
    db_rules.on_update(
      "sense_changes_only_its_words",
      "sense",
      """
        new.id = old.id and new.language = old.language and new.register = old.register
          and new.author_id = old.author_id and (new.term_key = old.term_key or new.term <> old.term)
        """,
    ),
    db_rules.drop("sense_is_never_reworded"),
    db_rules.drop("sense_keeps_its_key_id_and_author"),
    // The number of the latest correction when the link was proposed. That isn't known of the links
    // that were stored already, so every correction counts as later.
    db.step("add_proposed_after", "alter table link add proposed_after bigint not null default 0"),
    db_rules.on_update(
      "link_keeps_when_it_was_proposed",
      "link",
      "new.proposed_after = old.proposed_after",
    ),
    // The corrections that were stored already have no author, so they may be anyone's.
    db.step(
      "add_correction_author",
      "alter table correction add author_id bigint references account",
    ),
    db_rules.on_update(
      "no_approval_of_own_words",
      "link",
      """
        old.status = 'approved' or new.status <> 'approved' or not (
          exists (
            select 1 from correction where sense_id = new.from_id and number > new.proposed_after
              and (author_id is null or author_id = new.approved_by))
          or exists (
            select 1 from correction where sense_id = new.to_id and number > new.proposed_after
              and (author_id is null or author_id = new.approved_by)))
        """,
    ),
    // The number of the latest correction when the link was rejected. For one that was rejected
    // already, every correction counts as earlier. If plain SQL leaves it out, every one always
    // will.
    db.step(
      "add_rejected_after",
      """
        alter table link add rejected_after bigint;
        update link set rejected_after = (select coalesce(max(number), 0) from correction)
        where status = 'rejected'
        """,
    ),
    db_rules.on_update(
      "link_keeps_when_it_was_rejected",
      "link",
      """
        new.rejected_after is not distinct from old.rejected_after
          or (old.status <> 'rejected' and new.status = 'rejected')
        """,
    ),
  ]
}
