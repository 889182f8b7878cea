// A chain of links, and what it does to the meaning. Senses are only ids here, so nothing can
// depend on how they're spelled.
import json { Json }
import ./links { Link }

// A link that's followed in one direction. It can't be a rejected or a withdrawn one, which a
// verdict would take for pending.
pub data Step { link: Link, is_forward: Bool }
  where link.status is :pending | :approved, link.from_id != link.to_id

pub type Effect = keeps | widens | narrows
pub Effect is Json

pub fn Step.start(self) -> Int {
  if @is_forward { @link.from_id } else { @link.to_id }
}

pub fn Step.end(self) -> Int {
  if @is_forward { @link.to_id } else { @link.from_id }
}

pub fn Step.is_approved(self) -> Bool { @link.status == :approved }
pub fn Step.reversed(self) -> Step { Step { link: @link, is_forward: not @is_forward } }

pub fn Step.effect(self) -> Effect {
  match @link.relation {
    :equal => :keeps
    :broader => if @is_forward { :widens } else { :narrows }
    :narrower => if @is_forward { :narrows } else { :widens }
  }
}

// All that a verdict needs to know about some steps.
pub data Course {
  has_widened: Bool = false,
  has_narrowed: Bool = false,
  is_unapproved: Bool = false,
}

pub fn Course.after(self, step: Step) -> Course {
  Course {
    has_widened: @has_widened or step.effect() == :widens,
    has_narrowed: @has_narrowed or step.effect() == :narrows,
    is_unapproved: @is_unapproved or not step.is_approved(),
  }
}

pub fn Course.has_drifted(self) -> Bool { @has_widened or @has_narrowed }
pub fn Course.is_certain(self) -> Bool { not (@has_widened and @has_narrowed) }

// Returns true if more steps could turn this course into `goal`.
pub fn Course.can_become(self, goal: Course) -> Bool {
  (goal.has_widened or not @has_widened)
    and (goal.has_narrowed or not @has_narrowed)
    and (goal.is_unapproved or not @is_unapproved)
}

// What the last sense of a chain is, compared with the first. It's `unconfirmed` if it would be
// exact once its links were approved. Only a word is ever `disputed`, when its chains disagree.
pub type Verdict = exact | unconfirmed | broader | narrower | uncertain | disputed
pub Verdict is Json

table verdict_of(has_widened: Bool, has_narrowed: Bool, is_unapproved: Bool) -> Verdict {
  true  | true  | _     => :uncertain
  true  | false | _     => :broader
  false | true  | _     => :narrower
  false | false | true  => :unconfirmed
  false | false | false => :exact
}

pub fn Course.verdict(self) -> Verdict { verdict_of(@has_widened, @has_narrowed, @is_unapproved) }

pub type Chain { pub readonly steps: List<Step> }
  claim @steps.size > 0
  claim every i in 1..@steps.size { @steps[i - 1].end() == @steps[i].start() }

pub fn Chain.new(take steps: List<Step>) -> Chain {
  proved require steps.size > 0
  proved require every i in 1..steps.size { steps[i - 1].end() == steps[i].start() }

  Chain { steps }
}

pub fn Chain.start(self) -> Int { @steps[0].start() }
pub fn Chain.end(self) -> Int { @steps[@steps.size - 1].end() }
pub fn Chain.count(self, effect: Effect) -> Int { @steps.count(step => step.effect() == effect) }

pub fn Chain.reversed(self) -> Chain {
  claim result.steps.size == @steps.size
  claim every i, step in result.steps { step == @steps[@steps.size - 1 - i].reversed() }
  claim result.course().has_widened == @course().has_narrowed
  claim result.course().has_narrowed == @course().has_widened
  claim result.course().is_unapproved == @course().is_unapproved
  claim if never_returns(@steps) { never_returns(result.steps) }

  Chain(@steps.reversed().map(step => step.reversed()))
}

// No step comes to a sense that it, or an earlier one, has left.
pub spec fn never_returns(steps: [Step]) -> Bool {
  every j in 0..steps.size {
    every i in 0..=j { steps[i].start() != steps[j].end() }
  }
}

// How far the meaning may have drifted. A narrowing doesn't undo a widening, since it may pick out
// another part of the wider meaning.
pub fn Chain.drift(self) -> Int {
  claim result == @steps.count(step => step.link.relation != :equal)

  @count(:widens) + @count(:narrows)
}

pub fn Chain.course(self) -> Course {
  Course {
    has_widened: @steps.any(step => step.effect() == :widens),
    has_narrowed: @steps.any(step => step.effect() == :narrows),
    is_unapproved: @steps.any(step => not step.is_approved()),
  }
}

pub fn Chain.verdict(self) -> Verdict {
  claim (result == :exact) == every step in @steps {
    step.link.relation == :equal and step.link.status == :approved
  }

  claim (result == :uncertain)
    == (@steps.any(step => step.effect() == :widens)
      and @steps.any(step => step.effect() == :narrows))

  @course().verdict()
}

// ## A verdict never misleads
// Take any one patient's case, and let `fitting` be the senses that describe it.

spec fn is_truthful(link: Link, fitting: Set<Int>) -> Bool {
  match link.relation {
    :equal => fitting.has(link.from_id) == fitting.has(link.to_id)
    :broader => not fitting.has(link.from_id) or fitting.has(link.to_id)
    :narrower => not fitting.has(link.to_id) or fitting.has(link.from_id)
  }
}

// If the links are right, an exact translation fits just when the original does, a broader one
// fits whenever the original does, and a narrower one only fits when the original does.
pub proof fn verdict_never_misleads(chain: Chain, fitting: Set<Int>) {
  require every step in chain.steps { is_truthful(step.link, fitting) }

  claim if chain.verdict() is :exact | :unconfirmed | :broader and fitting.has(chain.start()) {
    fitting.has(chain.end())
  }

  claim if chain.verdict() is :exact | :unconfirmed | :narrower and fitting.has(chain.end()) {
    fitting.has(chain.start())
  }
}
