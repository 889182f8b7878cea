// The rules that the database enforces today, whichever program writes to it.
//
// Each constant is a released step of the migrations in src/database.stet, so it can't be edited.
// To change a rule, move its text back to its place there, and add steps that drop it and that add
// another under a new name.
//
// Besides their keys and their columns' types, the tables have these constraints, which are in
// force too. Their SQL is in the steps that make or alter the tables.
// - first_admin_has_no_stored_token: account 1's token is only ever a setting.
// - joins_two_senses: no link joins a sense to itself.
// - one_live_link: two senses have at most one pending or approved link between them.
// - approval_is_signed: an approved link names its approver.
// - no_self_approval: a link's approver isn't its author.
// - import_has_one_author: an imported link has its import's author.
// - imported_link_has_a_row: a link has a row number just if it was imported.
// - link_by_import: no two of an import's links have the same row.
import server/db_rules

// ## Accounts

pub const account_keeps_its_role =
  db_rules.on_update("account_keeps_its_role", "account", "new.id = old.id and new.role = old.role")

// ## Senses

pub const sense_is_never_deleted = db_rules.on_delete("sense_is_never_deleted", "sense", "false")

// A new `term_key` by itself would show a sense's approved translations under another word.
pub const sense_changes_only_its_words = db_rules.on_update(
  "sense_changes_only_its_words",
  "sense",
  """
    new.id = old.id and new.language = old.language and new.register = old.register
      and new.author_id = old.author_id and (new.term_key = old.term_key or new.term <> old.term)
    """,
)

pub const sense_is_reworded_on_record = db_rules.on_update(
  "sense_is_reworded_on_record",
  "sense",
  """
    (new.term = old.term and new.definition = old.definition) or exists (
      select 1 from correction
      where sense_id = old.id and old_term = old.term and old_definition = old.definition
        and number = (select max(number) from correction where sense_id = old.id))
    """,
)

pub const approved_sense_is_never_reworded = db_rules.on_update(
  "approved_sense_is_never_reworded",
  "sense",
  """
    (new.term = old.term and new.definition = old.definition) or not (
      exists (select 1 from link where from_id = new.id and status = 'approved')
      or exists (select 1 from link where to_id = new.id and status = 'approved'))
    """,
  message: "a sense with an approved link can't be reworded until a reviewer rejects that link",
)

pub const retired_sense_is_unlinked = db_rules.on_update(
  "retired_sense_is_unlinked",
  "sense",
  """
    not new.is_retired or not (
      exists (select 1 from link where from_id = new.id and status in ('pending', 'approved'))
      or exists (select 1 from link where to_id = new.id and status in ('pending', 'approved')))
    """,
  message: "that sense still has a pending or an approved link",
)

// ## What a link says

pub const new_link_has_no_retired_sense = db_rules.on_insert(
  "new_link_has_no_retired_sense",
  "link",
  """
    not exists (select 1 from sense where id = new.from_id and is_retired)
      and not exists (select 1 from sense where id = new.to_id and is_retired)
    """,
  message: "a retired sense can't be linked",
)

pub const link_is_never_deleted = db_rules.on_delete("link_is_never_deleted", "link", "false")

pub const link_keeps_its_id = db_rules.on_update("link_keeps_its_id", "link", "new.id = old.id")

pub const link_is_never_reworded = db_rules.on_update(
  "link_is_never_reworded",
  "link",
  """
    new.from_id = old.from_id and new.to_id = old.to_id and new.relation = old.relation
      and new.author_id = old.author_id
    """,
)

// Otherwise a link could be moved into an import after a reviewer had read through it.
pub const link_keeps_its_import = db_rules.on_update(
  "link_keeps_its_import",
  "link",
  """
    new.import_id is not distinct from old.import_id
      and new.import_row is not distinct from old.import_row
    """,
)

pub const link_keeps_when_it_was_proposed = db_rules.on_update(
  "link_keeps_when_it_was_proposed",
  "link",
  "new.proposed_after = old.proposed_after",
)

// ## A link's review

// The only way to be approved is then the update that `link_moves_through_review` allows.
pub const new_link_awaits_review = db_rules.on_insert(
  "new_link_awaits_review",
  "link",
  "new.status = 'pending' and new.approved_by is null and new.rejected_by is null",
)

pub const link_moves_through_review = db_rules.on_update(
  "link_moves_through_review",
  "link",
  """
    new.status = old.status
      or (old.status in ('pending', 'approved') and new.status = 'rejected')
      or (old.status = 'pending' and new.status = 'withdrawn')
      or (old.status = 'pending' and new.status = 'approved' and exists (
        select 1 from account where id = new.approved_by and role in ('reviewer', 'admin')))
    """,
)

pub const link_is_signed_as_it_is_decided = db_rules.on_update(
  "link_is_signed_as_it_is_decided",
  "link",
  """
    (new.approved_by is not distinct from old.approved_by
        or (old.status = 'pending' and new.status = 'approved'))
      and (new.rejected_by is not distinct from old.rejected_by
        or (old.status <> 'rejected' and new.status = 'rejected'))
    """,
)

// Unlike a rule about a write, this also reads the links that were stored before it.
pub const approver_is_a_reviewer = db_rules.always(
  "approver_is_a_reviewer",
  "link",
  """
    status <> 'approved' or exists (
      select 1 from account where id = link.approved_by and role in ('reviewer', 'admin'))
    """,
)

pub const no_approval_of_own_words = db_rules.on_update(
  "no_approval_of_own_words",
  "link",
  """
    old.status = 'approved' or new.status <> 'approved' or not (
      exists (
        select 1 from correction where sense_id = new.from_id and number > new.proposed_after
          and (author_id is null or author_id = new.approved_by))
      or exists (
        select 1 from correction where sense_id = new.to_id and number > new.proposed_after
          and (author_id is null or author_id = new.approved_by)))
    """,
)

pub const link_keeps_when_it_was_rejected = db_rules.on_update(
  "link_keeps_when_it_was_rejected",
  "link",
  """
    new.rejected_after is not distinct from old.rejected_after
      or (old.status <> 'rejected' and new.status = 'rejected')
    """,
)
