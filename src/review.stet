// Reviewers approve or reject links, and an author may withdraw one that's still pending. An
// import's pending links can be approved or withdrawn together.
import error
import format { Flat }
import json { Json }
import sql
import server/db { Tx }
import server/http
import server/verbs { Verbs }
import ./access { Contributor }
import ./corrections { Correction }
import ./imports
import ./links { Counted, Link }

pub fn add_routes(edit router: http.Router<Text>) {
  router.change("POST /links/:id/approve", approve)
  router.change("POST /links/:id/reject", reject)
  router.change("POST /links/:id/withdraw", withdraw)
  router.change("POST /imports/:id/approve", approve_import)
  router.change("POST /imports/:id/withdraw", withdraw_import)
}

type Count = Int where it >= 0, "must be a whole number from 0"

// What a link or an import showed when the reviewer read it.
data AsRead is http.Query { corrections: Count = 0 }

fn approve(caller: Contributor, edit tx: Tx, id: Int, as_read: AsRead) -> Counted {
  act(caller, edit tx, id, :approve(as_read))
}

fn reject(caller: Contributor, edit tx: Tx, id: Int) -> Counted {
  act(caller, edit tx, id, :reject)
}

fn withdraw(caller: Contributor, edit tx: Tx, id: Int) -> Counted {
  act(caller, edit tx, id, :withdraw)
}

type Action = approve(AsRead) | reject | withdraw
data Actor { id: Int, is_reviewer: Bool }

type Refusal =
  | not_reviewer
  | own_link
  | own_words
  | unknown_corrector
  | not_author
  | already_decided
  | read_again

fn Actor.of(caller: Contributor) -> Actor {
  Actor { id: access.account_id(caller.caller), is_reviewer: access.is_reviewer(caller) }
}

fn act(caller: Contributor, edit tx: Tx, id: Int, action: Action) -> Counted {
  // An approval is signed by the caller, who is a reviewer and not the link's author.
  claim if succeeds and result.link.value.status == :approved {
    caller.caller.role >= Int(access.Role.reviewer)
      and result.link.value.approved_by == caller.caller.id.to_int()
      and result.link.value.approved_by != result.link.value.author_id
  }

  // They gave the number of the link's corrections, and each of those is someone else's.
  claim if succeeds and result.link.value.status == :approved {
    any corrections.since_proposal(_, _, link_id) returned found {
      link_id == id
        and action is :approve(as_read)
        and as_read.corrections == found.size
        and every one in found {
          one.author_id is some(by) and by != caller.caller.id.to_int()
        }
    }
  }

  actor = Actor.of(caller)
  link = error.found(tx.find<Link>(access.links(caller.caller), id))
  changes = corrections.since_proposal(edit tx, caller.caller, id)
  decided = decide(link, changes, action, actor) catch refusal { fail refusal.to_error() }
  save(edit tx, caller, decided)
  Counted { link: Flat(decided), corrections: changes.size }
}

// Returns the link as it is after the action.
fn decide(link: Link, changes: [Correction], action: Action, actor: Actor) -> Link {
  claim succeeds == match action {
    :approve(as_read) => actor.is_reviewer
      and actor.id != link.author_id
      and link.status == :pending
      and as_read.corrections == changes.size
      and every one in changes { one.author_id is some(by) and by != actor.id }
    :reject => actor.is_reviewer and link.status is :pending | :approved
    :withdraw => actor.id == link.author_id and link.status == :pending
  }

  // Nobody vouches for their own work, and a link that was turned down never comes back.
  claim if succeeds and result.status == :approved {
    actor.is_reviewer and result.approved_by == actor.id and actor.id != result.author_id
  }

  claim if link.status is :rejected | :withdrawn { fails }

  // A decision never changes what the link says.
  claim if succeeds {
    result.from_id == link.from_id
      and result.to_id == link.to_id
      and result.relation == link.relation
  }

  actor.check_may(action, link.author_id)
  match action {
    :approve(as_read) => {
      if changes.any(one => one.author_id == actor.id) { fail Refusal.own_words }
      if link.status != :pending { fail Refusal.already_decided }
      if changes.any(one => one.author_id is none) { fail Refusal.unknown_corrector }
      if as_read.corrections != changes.size { fail Refusal.read_again }
      Link { ..link, status: :approved, approved_by: actor.id }
    }
    // An approval may turn out to be a mistake, so an approved link can still be rejected.
    :reject => {
      if link.status is :rejected | :withdrawn { fail Refusal.already_decided }
      Link { ..link, status: :rejected, rejected_by: actor.id }
    }
    :withdraw => {
      if link.status != :pending { fail Refusal.already_decided }
      Link { ..link, status: :withdrawn }
    }
  }
}

// Writes a link's new status, and what's recorded with that status.
fn save(edit tx: Tx, caller: Contributor, decided: Link) {
  var columns: sql.Assign<access.Links, sql.Everyone> = "status = {decided.status}"
  match decided.status {
    :approved => columns.add("approved_by = {decided.approved_by}")
    :rejected => {
      rejected_after = corrections.latest(edit tx, caller.caller)
      columns.add("rejected_by = {decided.rejected_by}, rejected_after = {rejected_after}")
    }
    :pending | :withdrawn => {}
  }

  tx.must_change("update {access.links_to_write(caller)} set {columns} where id = {decided.id}")
}

data Changed is Json { changed: Int }

// An import's links all have its author, and the database keeps it so.
fn approve_import(caller: Contributor, edit tx: Tx, id: Int, as_read: AsRead) -> Changed {
  // The caller is a reviewer, and not the import's author, and gave its count of corrections.
  claim if succeeds {
    caller.caller.role >= Int(access.Role.reviewer)
      and any imports.find(_, _, found_id) returned found {
        found_id == id
          and caller.caller.id.to_int() != found.author_id
          and as_read.corrections == found.corrections
      }
  }

  (actor, found) = (Actor.of(caller), imports.find(edit tx, caller.caller, id))
  actor.check_may(:approve(as_read), found.author_id) catch refusal { fail refusal.to_error() }
  if as_read.corrections != found.corrections { fail Refusal.read_again.to_error() }
  Changed {
    changed: tx.execute_and_count("""
      update {access.links_to_write(caller)} set status = 'approved', approved_by = {actor.id}
      where import_id = {id} and status = 'pending' and id not in (
        select reworded.link_id from {corrections.since_proposals(caller.caller)} reworded
        where reworded.import_id = {id}
          and (reworded.author_id is null or reworded.author_id = {actor.id}))
      """),
  }
}

fn withdraw_import(caller: Contributor, edit tx: Tx, id: Int) -> Changed {
  // The caller is the import's author.
  claim if succeeds {
    any imports.find(_, _, found_id) returned found {
      found_id == id and caller.caller.id.to_int() == found.author_id
    }
  }

  (actor, found) = (Actor.of(caller), imports.find(edit tx, caller.caller, id))
  actor.check_may(:withdraw, found.author_id) catch refusal { fail refusal.to_error() }
  Changed {
    changed: tx.execute_and_count("""
      update {access.links_to_write(caller)} set status = 'withdrawn'
      where import_id = {id} and status = 'pending'
      """),
  }
}

// Fails unless the actor may do this to that author's links.
fn Actor.check_may(self, action: Action, author_id: Int) {
  match action {
    :approve(_) => {
      if not @is_reviewer { fail Refusal.not_reviewer }
      if @id == author_id { fail Refusal.own_link }
    }
    :reject => if not @is_reviewer { fail Refusal.not_reviewer }
    :withdraw => if @id != author_id { fail Refusal.not_author }
  }
}

fn Refusal.to_error(self) -> error.Error {
  match self {
    :not_reviewer => error.forbidden("only a reviewer may do that", code: "not_reviewer")
    :own_link => error.forbidden("another reviewer has to approve your link", code: "own_link")
    :own_words => error.forbidden(
      "another reviewer has to approve a link whose words you changed",
      code: "own_words",
    )
    :unknown_corrector => error.forbidden(
      "there's no record of who changed that link's words, so it has to be proposed again",
      code: "unknown_corrector",
    )
    :not_author => error.forbidden("only its author may withdraw a link", code: "not_author")
    :already_decided => error.conflict("that link has been decided", code: "already_decided")
    :read_again => error.conflict(
      "that isn't the current count of corrections, so read again before approving",
      code: "read_again",
    )
  }
}
