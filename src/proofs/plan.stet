// Why a plan stays exact, and keeps to the crafting order, when a step is put at its start.
part of plan

// How many of the item the later steps need from before this one.
spec fn passed_on(later: Plan, step: Step, item: ItemId) -> Int {
  if item == step.recipe.first_product().item { 0 } else { later.raw.count(item) }
}

spec fn accounts_for(later: Plan, step: Step, item: ItemId, raw: Int, leftover: Int) -> Bool {
  tool = if step.recipe.tools.has(item) and passed_on(later, step, item) == 0 { 1 } else { 0 }
  surplus = if item == step.recipe.first_product().item {
    step.made(item) - later.raw.count(item)
  } else {
    0
  }

  surplus >= 0
    and raw == passed_on(later, step, item) + tool + used_up(step, item)
    and leftover == later.leftovers.count(item) + tool + surplus
}

proof fn step_is_exact(later: Plan, step: Step, raw: Tally, leftovers: Tally) {
  require every item: ItemId {
    accounts_for(later, step, item, raw.count(item), leftovers.count(item))
  }

  claim every item: ItemId {
    takes_exactly(
      later.last_step_first + [step],
      later.goal,
      item,
      raw.count(item),
      leftovers.count(item),
    )
  } by {
    item_is_exact(later, step, item, raw.count(item), leftovers.count(item))
  }
}

proof fn item_is_exact(later: Plan, step: Step, item: ItemId, raw: Int, leftover: Int) {
  require accounts_for(later, step, item, raw, leftover)
  claim takes_exactly(later.last_step_first + [step], later.goal, item, raw, leftover)

  spec rest = later.last_step_first
  spec needed = later.raw.count(item)

  extra_remains(rest, later.goal, item, needed, leftover - later.leftovers.count(item))
}

// Anything beyond what the steps need is still there at the end.
proof fn extra_remains(last_step_first: [Step], goal: Stack, item: ItemId, held: Int, extra: Int) {
  require extra >= 0
  claim if left_after(last_step_first, goal, item, held) is some(left) {
    left_after(last_step_first, goal, item, held + extra) is some(more) and more == left + extra
  }

  if last_step_first.last() is some(step) {
    spec made = if step.recipe.first_product().item == item { step.made(item) } else { 0 }
    spec rest = last_step_first[..last_step_first.size - 1]
    extra_remains(rest, goal, item, held - used_up(step, item) + made, extra)
  }
}

// The output has yet to be made, and the recipe needs nothing that it or a later step makes.
spec fn can_start_with(later: Plan, recipe: book.Recipe) -> Bool {
  later.raw.count(recipe.first_product().item) > 0
    and not recipe.needs(recipe.first_product().item)
    and every step in later.last_step_first { not recipe.needs(step.recipe.first_product().item) }
}

spec fn is_started_with(plan: Plan, later: Plan, recipe: book.Recipe) -> Bool {
  size = later.last_step_first.size
  plan.goal == later.goal
    and plan.last_step_first.size == size + 1
    and plan.last_step_first[..size] == later.last_step_first
    and plan.last_step_first[size].recipe == recipe
    and every item: ItemId {
      (plan.raw.count(item) > 0)
        == (item != recipe.first_product().item
          and (later.raw.count(item) > 0 or recipe.needs(item)))
    }
}

// The plan's steps are `order[from..]`, and it gathers what those need and don't make.
spec fn has_steps_from(plan: Plan, order: [Step], from: Int) -> Bool {
  0 <= from
    and plan.last_step_first.size == order.size - from
    and (every at, step in plan.last_step_first {
      step.recipe == order[order.size - 1 - at].recipe
    })
    and every item: ItemId {
      (plan.raw.count(item) > 0)
        == (is_wanted(plan.goal.item, order[from..], item) and not makes(order[from..], item))
    }
}

proof fn can_go_first(later: Plan, choices: Choices, order: [Step], at: Int) {
  require 0 <= at < order.size, has_steps_from(later, order, at + 1)
  require are_picked_for(choices, later.goal.item, order)
  require makes_each_once(order), makes_inputs_first(order)
  claim can_start_with(later, order[at].recipe)
}
