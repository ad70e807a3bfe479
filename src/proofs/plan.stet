// Why the accounts stay exact when a step is put before the rest, and why nothing is wasted.
part of plan

spec fn Accounts.are_right(self, goal: Stack) -> Bool {
  makes_each_once(@steps)
    and makes_inputs_first(@steps)
    and are_exact(@steps, goal, @raw, @leftovers)
    and every at in 0..@steps.size { runs_fewest(@steps, goal, at) }
}

spec fn are_exact(steps: [Step], goal: Stack, raw: Tally, leftovers: Tally) -> Bool {
  every item: ItemId {
    takes_exactly(steps, goal, item, raw.count(item), leftovers.count(item))
  }
}

// The later steps need `needed` of the item, and leave `left`.
spec fn accounts_for(
  step: Step,
  item: ItemId,
  needed: Int,
  left: Int,
  raw: Int,
  leftover: Int,
) -> Bool {
  passed_on = max(needed - made(step, item), 0)
  tool = max(as_tool(step, item) - passed_on, 0)
  raw == passed_on + tool + used_up(step, item)
    and leftover == left + tool + max(made(step, item) - needed, 0)
}

spec fn has_put_first(
  step: Step,
  needed: Tally,
  left: Tally,
  raw: Tally,
  leftovers: Tally,
) -> Bool {
  every item: ItemId {
    accounts_for(
      step,
      item,
      needed.count(item),
      left.count(item),
      raw.count(item),
      leftovers.count(item),
    )
  }
}

proof fn step_is_exact(
  steps: [Step],
  goal: Stack,
  at: Int,
  needed: Tally,
  left: Tally,
  raw: Tally,
  leftovers: Tally,
) {
  require 0 <= at < steps.size, are_exact(steps[at + 1..], goal, needed, left)
  require has_put_first(steps[at], needed, left, raw, leftovers)
  claim every item: ItemId {
    takes_exactly(steps[at..], goal, item, raw.count(item), leftovers.count(item))
  } by {
    item_is_exact(
      steps[at..],
      goal,
      item,
      needed.count(item),
      left.count(item),
      raw.count(item),
      leftovers.count(item),
    )
  }
}

proof fn item_is_exact(
  steps: [Step],
  goal: Stack,
  item: ItemId,
  needed: Int,
  left: Int,
  raw: Int,
  leftover: Int,
) {
  require steps.size > 0, needed >= 0, takes_exactly(steps[1..], goal, item, needed, left)
  require accounts_for(steps[0], item, needed, left, raw, leftover)
  claim takes_exactly(steps, goal, item, raw, leftover)

  extra_remains(steps[1..], goal, item, needed, leftover - left)
}

// Anything beyond what the steps need is still there at the end.
proof fn extra_remains(steps: [Step], goal: Stack, item: ItemId, held: Int, extra: Int) {
  require extra >= 0
  claim if left_after(steps, goal, item, held) is some(left) {
    left_after(steps, goal, item, held + extra) is some(more) and more == left + extra
  }

  if steps.first() is some(step) {
    extra_remains(steps[1..], goal, item, held - used_up(step, item) + made(step, item), extra)
  }
}

spec fn runs_fewest(steps: [Step], goal: Stack, at: Int) -> Bool {
  step = steps.get(at) else return false
  step.batches >= 1 and any item in step.picked_for { needs_last_batch(steps, goal, at, item) }
}

proof fn check_is_enough(
  steps: [Step],
  goal: Stack,
  at: Int,
  needed: Tally,
  left: Tally,
  given: ByProducts,
) {
  require 0 <= at < steps.size, are_exact(steps[at + 1..], goal, needed, left)
  require given.is_before(steps, at), has_fewest_batches(steps[at], needed, given)
  claim runs_fewest(steps, goal, at)
}

// How many go into the steps, or are what was asked for.
spec fn total_used(steps: [Step], goal: Stack, item: ItemId) -> Int {
  steps.sum(step => used_up(step, item)) + if item == goal.item { Int(goal.count) } else { 0 }
}

// What remains follows from the totals, and all that's used up, with a tool's count, is enough.
proof fn totals_decide(steps: [Step], goal: Stack, item: ItemId, held: Int) {
  require every step in steps { step.batches >= 1 }
  claim if left_after(steps, goal, item, held) is some(left) {
    left == held + total_made(steps, item) - total_used(steps, goal, item)
      and (held + total_made(steps, item) > 0 or not is_wanted(goal.item, steps, item))
  } else {
    held < total_used(steps, goal, item) + most_as_tool(steps, item)
  }

  if steps.first() is some(step) {
    totals_decide(steps[1..], goal, item, held - used_up(step, item) + made(step, item))
  }
}

proof fn unwanted_is_unused(steps: [Step], goal: Stack, item: ItemId) {
  claim if is_never_used_up(steps, goal, item) { total_used(steps, goal, item) == 0 }
  claim if not is_wanted(goal.item, steps, item) {
    is_never_used_up(steps, goal, item) and most_as_tool(steps, item) == 0
  }
}

spec fn is_thrifty(steps: [Step], goal: Stack, item: ItemId, raw: Int, leftover: Int) -> Bool {
  leftover <= min(raw, most_as_tool(steps, item)) + total_made(steps, item)
    and (raw <= most_as_tool(steps, item) or not is_never_used_up(steps, goal, item))
    and if is_wanted(goal.item, steps, item) { raw + total_made(steps, item) > 0 } else { raw == 0 }
}

proof fn exact_is_thrifty(steps: [Step], goal: Stack, item: ItemId, raw: Int, leftover: Int) {
  require every step in steps { step.batches >= 1 }
  require raw >= 0, takes_exactly(steps, goal, item, raw, leftover)
  claim is_thrifty(steps, goal, item, raw, leftover)

  totals_decide(steps, goal, item, raw)
  totals_decide(steps, goal, item, raw - 1)
}

spec fn decides_batches(
  steps: [Step],
  goal: Stack,
  step: Step,
  item: ItemId,
  leftover: Int,
) -> Bool {
  uncounted = total_uncounted(steps, item)
  own_leftover = leftover - total_given(steps, item) - uncounted
  own_leftover < count_in(step.recipe.products, item) + most_as_tool(steps, item)
    and (uncounted > 0 or is_wanted(goal.item, steps, item))
    and (uncounted > 0
      or made(step, item) - count_in(step.recipe.products, item) < most_as_tool(steps, item)
      or not is_never_used_up(steps, goal, item))
}

proof fn some_product_decides(steps: [Step], goal: Stack, at: Int, raw: Tally, leftovers: Tally) {
  require 0 <= at < steps.size,
    runs_fewest(steps, goal, at),
    are_exact(steps, goal, raw, leftovers),
    makes_each_once(steps)
  require every step in steps { step.batches >= 1 }
  require every item in steps[at].picked_for {
    raw.count(item) == 0 and steps[at].recipe.gives(item)
  }

  claim any item in steps[at].picked_for {
    decides_batches(steps, goal, steps[at], item, leftovers.count(item))
  }

  if steps[at].picked_for.first_where(item => needs_last_batch(steps, goal, at, item))
      is some(item) {
    product_decides(steps, goal, at, item, leftovers.count(item))
  }
}

proof fn product_decides(steps: [Step], goal: Stack, at: Int, item: ItemId, leftover: Int) {
  require 0 <= at < steps.size, steps[at].recipe.gives(item)
  require every step in steps { step.batches >= 1 }
  require every other, step in steps { step.picked_for.has(item) == (other == at) }
  require needs_last_batch(steps, goal, at, item), takes_exactly(steps, goal, item, 0, leftover)
  claim decides_batches(steps, goal, steps[at], item, leftover)

  spec own = made(steps[at], item)
  spec spare = total_given(steps[..at], item) - total_uncounted(steps, item)
  totals_decide(steps, goal, item, 0)
  totals_decide(
    steps[at + 1..],
    goal,
    item,
    spare + own - count_in(steps[at].recipe.products, item),
  )
  unwanted_is_unused(steps, goal, item)
  prove total_given(steps[..at], item) >= 0
  prove total_used(steps[at + 1..], goal, item) <= total_used(steps, goal, item)
  prove most_as_tool(steps[at + 1..], item) <= most_as_tool(steps, item)
  prove total_made(steps, item) == total_given(steps, item) + own
}
