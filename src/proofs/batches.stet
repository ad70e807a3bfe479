// Why counting backward gives each step the fewest batches, if there are no by-products.
part of plan

spec fn can_be_counted(steps: [Step], goal: Stack) -> Bool {
  makes_each_once(steps) and makes_inputs_first(steps) and every step in steps {
    is_useful(goal.item, steps, step) and is_picked_for_all(step)
  }
}

spec fn is_picked_for_all(step: Step) -> Bool {
  every item: ItemId {
    step.picked_for.has(item) == (count_in(step.recipe.products, item) > 0)
  }
}

spec fn differ_in_batches(before: [Step], after: [Step]) -> Bool {
  before.size == after.size and every at in 0..before.size {
    before[at].recipe == after[at].recipe and before[at].picked_for == after[at].picked_for
  }
}

// These batches make all that's needed, and one fewer wouldn't.
spec fn are_fewest(step: Step, batches: Int, needed: Tally) -> Bool {
  (every item in step.picked_for {
    batches * count_in(step.recipe.products, item) >= needed.count(item)
  })
    and (batches == 0 or any item in step.picked_for {
      (batches - 1) * count_in(step.recipe.products, item) < needed.count(item)
    })
}

// What's gathered is just what's wanted and that no step makes.
spec fn gathers_the_rest(steps: [Step], goal: Stack, raw: Tally) -> Bool {
  every item: ItemId {
    (raw.count(item) > 0) == (is_wanted(goal.item, steps, item) and not makes(steps, item))
  }
}

// With a batch fewer of this step, the later ones would run short.
spec fn is_tight(step: Step, later: [Step], goal: Stack) -> Bool {
  step.batches >= 1 and any item in step.picked_for {
    left_after(later, goal, item, made(step, item) - count_in(step.recipe.products, item)) is none
  }
}

spec fn is_counted(steps: [Step], goal: Stack, raw: Tally, leftovers: Tally) -> Bool {
  are_exact(steps, goal, raw, leftovers)
    and gathers_the_rest(steps, goal, raw)
    and every at, step in steps { is_tight(step, steps[at + 1..], goal) }
}

proof fn step_is_counted(
  steps: [Step],
  goal: Stack,
  at: Int,
  needed: Tally,
  left: Tally,
  raw: Tally,
  leftovers: Tally,
) {
  require 0 <= at < steps.size,
    can_be_counted(steps, goal),
    is_counted(steps[at + 1..], goal, needed, left)
  require are_fewest(steps[at], steps[at].batches, needed),
    has_put_first(steps[at], needed, left, raw, leftovers)
  claim is_counted(steps[at..], goal, raw, leftovers)

  step_is_exact(steps, goal, at, needed, left, raw, leftovers)

  // A step wants what this one makes, and it can only be a later one, so this one isn't idle.
  step_is_needed(steps, goal, at, needed)
  step_trades_items(steps[at..], goal, needed, left, raw, leftovers)
}

proof fn step_is_needed(steps: [Step], goal: Stack, at: Int, needed: Tally) {
  require 0 <= at < steps.size,
    can_be_counted(steps, goal),
    gathers_the_rest(steps[at + 1..], goal, needed)
  claim any item in steps[at].picked_for { needed.count(item) > 0 }
}

proof fn step_trades_items(
  steps: [Step],
  goal: Stack,
  needed: Tally,
  left: Tally,
  raw: Tally,
  leftovers: Tally,
) {
  require steps.size > 0, makes_inputs_first(steps), gathers_the_rest(steps[1..], goal, needed)
  require is_picked_for_all(steps[0]), steps[0].batches >= 1
  require are_fewest(steps[0], steps[0].batches, needed),
    has_put_first(steps[0], needed, left, raw, leftovers)
  claim gathers_the_rest(steps, goal, raw)
}

proof fn counted_runs_fewest(steps: [Step], goal: Stack, raw: Tally, leftovers: Tally) {
  require is_counted(steps, goal, raw, leftovers), every step in steps { is_picked_for_all(step) }
  claim gives_nothing(steps)
  claim every at in 0..steps.size { runs_fewest(steps, goal, at) } by {
    nothing_is_given(steps[..at])
  }
}

proof fn nothing_is_given(steps: [Step]) {
  require every step in steps { is_picked_for_all(step) }
  claim gives_nothing(steps)
}
