// Why a plan stays exact when a step is put at its start.
part of plan

// How many of the item the later steps need from before this one.
spec fn passed_on(later: Plan, step: Step, item: ItemId) -> Int {
  if item == step.recipe.output.item { 0 } else { later.raw.count(item) }
}

spec fn accounts_for(later: Plan, step: Step, item: ItemId, raw: Int, leftover: Int) -> Bool {
  tool = if step.recipe.tools.has(item) and passed_on(later, step, item) == 0 { 1 } else { 0 }
  surplus = if item == step.recipe.output.item { step.made - later.raw.count(item) } else { 0 }
  surplus >= 0
    and raw == passed_on(later, step, item) + tool + used_up(step, item)
    and leftover == later.leftovers.count(item) + tool + surplus
}

proof fn step_is_exact(later: Plan, step: Step, raw: Tally, leftovers: Tally) {
  require every item: ItemId {
    accounts_for(later, step, item, raw.count(item), leftovers.count(item))
  }

  claim every item: ItemId {
    takes_exactly(
      later.last_step_first + [step],
      later.goal,
      item,
      raw.count(item),
      leftovers.count(item),
    )
  } by {
    item_is_exact(later, step, item, raw.count(item), leftovers.count(item))
  }
}

proof fn item_is_exact(later: Plan, step: Step, item: ItemId, raw: Int, leftover: Int) {
  require accounts_for(later, step, item, raw, leftover)
  claim takes_exactly(later.last_step_first + [step], later.goal, item, raw, leftover)

  spec rest = later.last_step_first
  spec needed = later.raw.count(item)
  play_first(rest, step, later.goal, item, raw)

  extra_remains(rest, later.goal, item, needed, leftover - later.leftovers.count(item))
}

proof fn play_first(rest: [Step], step: Step, goal: Stack, item: ItemId, held: Int) {
  spec kept = held - used_up(step, item)
  spec made = if step.recipe.output.item == item { step.made } else { 0 }
  claim if kept < 0 or (kept == 0 and step.recipe.tools.has(item)) {
    left_after(rest + [step], goal, item, held) is none
  } else {
    left_after(rest + [step], goal, item, held) == left_after(rest, goal, item, kept + made)
  }
}

// Anything beyond what the steps need is still there at the end.
proof fn extra_remains(last_step_first: [Step], goal: Stack, item: ItemId, held: Int, extra: Int) {
  require extra >= 0
  claim if left_after(last_step_first, goal, item, held) is some(left) {
    left_after(last_step_first, goal, item, held + extra) is some(more) and more == left + extra
  }

  if last_step_first.last() is some(step) {
    spec made = if step.recipe.output.item == item { step.made } else { 0 }
    spec rest = last_step_first[..last_step_first.size - 1]
    extra_remains(rest, goal, item, held - used_up(step, item) + made, extra)
  }
}
