import ./links { Relation, Status }

// Returns a chain from sense 0, which follows each link forward.
fn chain_of(relations: [Relation], status: Status = :approved) -> Chain {
  Chain(List.filled_by(relations.size, i => Step {
    link: Link { id: i, from_id: i, to_id: i + 1, relation: relations[i], status, author_id: 1 },
    is_forward: true,
  }))
}

expect chain_of([:equal, :equal]).verdict() == :exact
expect chain_of([:equal, :equal], :pending).verdict() == :unconfirmed
expect chain_of([:equal, :broader]).verdict() == :broader
expect chain_of([:narrower, :equal], :pending).verdict() == :narrower
expect chain_of([:narrower, :equal, :broader]).verdict() == :uncertain

test "widening and then narrowing doesn't cancel out" {
  chain = chain_of([:broader, :equal, :narrower])
  expect chain.verdict() == :uncertain and chain.drift() == 2
}

test "a link to a broader sense narrows when it's followed backward" {
  step = chain_of([:broader]).steps[0].reversed()
  expect step.start() == 1 and step.end() == 0 and Chain([step]).verdict() == :narrower
}

test "a course is the same whether it's worked out by steps or all at once" (
  first: Relation,
  rest: List<Relation>,
  is_pending: Bool,
) {
  chain = chain_of([first] + rest, if is_pending { :pending } else { :approved })
  var course = Course {}
  for step in chain.steps { course = course.after(step) }
  expect course == chain.course()
}
