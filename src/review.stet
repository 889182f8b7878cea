// Reviewers approve or reject links, and an author may withdraw one that's still pending.
import error
import server/db { Tx }
import server/http
import server/verbs { Verbs }
import ./access { Contributor }
import ./links { Link }

pub fn add_routes(edit router: http.Router<Text>) {
  router.change("POST /links/:id/approve", approve)
  router.change("POST /links/:id/reject", reject)
  router.change("POST /links/:id/withdraw", withdraw)
}

fn approve(caller: Contributor, edit tx: Tx, id: Int) -> Link { act(caller, edit tx, id, :approve) }
fn reject(caller: Contributor, edit tx: Tx, id: Int) -> Link { act(caller, edit tx, id, :reject) }

fn withdraw(caller: Contributor, edit tx: Tx, id: Int) -> Link {
  act(caller, edit tx, id, :withdraw)
}

type Action = approve | reject | withdraw
data Actor { id: Int, is_reviewer: Bool }
type Refusal = not_reviewer | own_link | not_author | already_decided

fn act(caller: Contributor, edit tx: Tx, id: Int, action: Action) -> Link {
  // An approval is signed by the caller, who is a reviewer and not the link's author.
  claim if succeeds and result.status == :approved {
    caller.caller.role >= Int(access.Role.reviewer)
      and result.approved_by == caller.caller.id.to_int()
      and result.approved_by != result.author_id
  }

  actor = Actor { id: access.account_id(caller.caller), is_reviewer: access.is_reviewer(caller) }
  rows = access.links_to_write(caller)
  link = error.found(tx.find<Link>(rows, id))
  decided = decide(link, action, actor) catch refusal { fail refusal.to_error() }
  tx.save(rows, link, decided)
  decided
}

// Returns the link as it is after the action.
fn decide(link: Link, action: Action, actor: Actor) -> Link {
  claim succeeds == match action {
    :approve => actor.is_reviewer and actor.id != link.author_id and link.status == :pending
    :reject => actor.is_reviewer and link.status is :pending | :approved
    :withdraw => actor.id == link.author_id and link.status == :pending
  }

  // Nobody vouches for their own work, and a link that was turned down never comes back.
  claim if succeeds and result.status == :approved {
    actor.is_reviewer and result.approved_by == actor.id and actor.id != result.author_id
  }

  claim if link.status is :rejected | :withdrawn { fails }

  // A decision never changes what the link says.
  claim if succeeds {
    result.from_id == link.from_id
      and result.to_id == link.to_id
      and result.relation == link.relation
  }

  match action {
    :approve => {
      if not actor.is_reviewer { fail Refusal.not_reviewer }
      if actor.id == link.author_id { fail Refusal.own_link }
      if link.status != :pending { fail Refusal.already_decided }
      Link { ..link, status: :approved, approved_by: actor.id }
    }
    // An approval may turn out to be a mistake, so an approved link can still be rejected.
    :reject => {
      if not actor.is_reviewer { fail Refusal.not_reviewer }
      if link.status is :rejected | :withdrawn { fail Refusal.already_decided }
      Link { ..link, status: :rejected, rejected_by: actor.id }
    }
    :withdraw => {
      if actor.id != link.author_id { fail Refusal.not_author }
      if link.status != :pending { fail Refusal.already_decided }
      Link { ..link, status: :withdrawn }
    }
  }
}

fn Refusal.to_error(self) -> error.Error {
  match self {
    :not_reviewer => error.forbidden("only a reviewer may do that", code: "not_reviewer")
    :own_link => error.forbidden("another reviewer has to approve your link", code: "own_link")
    :not_author => error.forbidden("only its author may withdraw a link", code: "not_author")
    :already_decided => error.conflict("that link has been decided", code: "already_decided")
  }
}
