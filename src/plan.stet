// The counting: what to gather, how many batches to craft, and what's left over.
//
// A plan is built backward. It starts as "gather the goal", and each recipe that's put at its
// start trades one gathered item for that recipe's inputs. It's a true plan at every stage.
part proofs/plan

import ./book { ItemId, Stack, count_in }
import ./choices { Choices }
import ./order {
  are_picked_for, crafting_order, is_wanted, makes, makes_each_once, makes_inputs_first,
}
import ./step { Amount, Step }

// The total for this item doesn't fit in an Int.
pub data TooMany { item: ItemId }

pub type Plan {
  pub readonly goal: Stack,
  pub readonly raw: Tally,
  // This includes the tools.
  pub readonly leftovers: Tally = Tally {},
  last_step_first: List<Step> = [],
}
  // With the raw materials, no step runs short, and exactly the leftovers remain beside the goal.
  // With fewer of any of them, the steps can't be finished.
  claim every item: ItemId {
    takes_exactly(@last_step_first, @goal, item, @raw.count(item), @leftovers.count(item))
  }

  // No step is idle, and nothing is both made and gathered.
  claim every step in @last_step_first {
    step.batches >= 1 and @raw.count(step.recipe.first_product().item) == 0
  }

  // One batch fewer wouldn't make enough for the steps that follow.
  claim every at, step in @last_step_first {
    output = step.recipe.first_product()
    left_after(@last_step_first[..at], @goal, output.item, step.made(output.item) - output.count)
      is none
  }

  // An item that's only a tool is obtained once in all: one is gathered, or one batch is made.
  claim every item: ItemId {
    if item != @goal.item and every step in @last_step_first { used_up(step, item) == 0 } {
      @raw.count(item) + batches_of(@last_step_first, item) == one_if_tool(@last_step_first, item)
    }
  }

  // Nothing goes to waste. All that's left over is one of a tool, and less than a batch.
  claim every item: ItemId {
    if every step in @last_step_first { step.recipe.first_product().item != item } {
      @leftovers.count(item) <= min(@raw.count(item), one_if_tool(@last_step_first, item))
    }
  }

  claim every step in @last_step_first {
    output = step.recipe.first_product()
    @leftovers.count(output.item) < output.count + one_if_tool(@last_step_first, output.item)
  }

spec fn batches_of(steps: [Step], item: ItemId) -> Int {
  claim result >= 0
  claim result == 0 or any step in steps { step.recipe.first_product().item == item }

  steps.sum(step => if step.recipe.first_product().item == item { Int(step.batches) } else { 0 })
}

spec fn one_if_tool(steps: [Step], item: ItemId) -> Int {
  if any step in steps { step.recipe.tools.has(item) } { 1 } else { 0 }
}

spec fn takes_exactly(
  last_step_first: [Step],
  goal: Stack,
  item: ItemId,
  raw: Int,
  leftover: Int,
) -> Bool {
  left_after(last_step_first, goal, item, raw) is some(left)
    and left == leftover
    and every fewer in 0..raw { left_after(last_step_first, goal, item, fewer) is none }
}

// Plays the steps for one item, starting with `held` of it, and hands over the goal. Returns how
// many remain, or none if they ran short.
spec fn left_after(last_step_first: [Step], goal: Stack, item: ItemId, held: Int) -> Int? {
  step = last_step_first.last() else {
    wanted = if item == goal.item { goal.count } else { 0 }
    return if held < wanted { none } else { held - wanted }
  }

  kept = held - used_up(step, item)
  if kept < 0 or (kept == 0 and step.recipe.tools.has(item)) { return none }
  made = step.made(item)
  left_after(last_step_first[..last_step_first.size - 1], goal, item, kept + made)
}

spec fn used_up(step: Step, item: ItemId) -> Int {
  claim result >= 0

  step.batches * count_in(step.recipe.ingredients, item)
}

pub fn Plan.new(goal: Stack, choices: Choices) -> Plan {
  claim if succeeds {
    result.goal == goal and are_picked_for(choices, goal.item, result.steps())
  }

  claim if succeeds {
    makes_each_once(result.steps()) and makes_inputs_first(result.steps())
  }

  // The bill has just what's needed and has no picked recipe.
  claim if succeeds {
    every item: ItemId {
      (result.raw.count(item) > 0)
        == (is_wanted(goal.item, result.steps(), item) and not choices.recipes.has(item))
    }
  }

  order = crafting_order(choices, goal)
  var raw = Tally {}
  raw.add(goal.item, goal.count)
  var plan = Plan { goal, raw }
  for at, step in reverse order {
    invariant plan.goal == goal and has_steps_from(plan, order, at)

    proof can_go_first(plan, choices, order, at)
    plan = plan.starting_with(step)
  }

  plan
}

// The crafting order.
pub fn Plan.steps(self) -> List<Step> {
  claim result.size == @last_step_first.size
  claim every at, step in result { step == @last_step_first[result.size - 1 - at] }

  @last_step_first.reversed()
}

// The batches cover all later uses together, so what one use leaves over goes to the next.
fn Plan.starting_with(take self, take step: Step) -> Plan {
  proved require can_start_with(self, step.recipe)
  claim if succeeds { is_started_with(result, old self, (old step).recipe) }

  goal = @goal
  var raw = take @raw, leftovers = take @leftovers, last_step_first = take @last_step_first

  output = step.recipe.first_product()
  needed = raw.remove(output.item)
  batches = needed.ceil_div(output.count)
  made = times(output, batches)
  leftovers.add(output.item, made - needed)

  add_tools(edit raw, edit leftovers, step.recipe.tools)
  add_ingredients(edit raw, step.recipe.ingredients, batches)
  step.batches = batches
  proof step_is_exact(old self, step, raw, leftovers)
  last_step_first.push(step)
  Plan { goal, raw, leftovers, last_step_first }
}

// A tool that a later step needs anyway, as a tool or as an ingredient, serves for this one too.
fn add_tools(edit raw: Tally, edit leftovers: Tally, tools: [ItemId]) {
  claim if succeeds {
    has_added_tools(old raw, old leftovers, raw, leftovers, tools)
  }

  for at, tool in tools {
    invariant has_added_tools(old raw, old leftovers, raw, leftovers, tools[..at])

    if raw.count(tool) == 0 {
      raw.add(tool, 1)
      leftovers.add(tool, 1)
    }
  }
}

spec fn has_added_tools(
  old_raw: Tally,
  old_leftovers: Tally,
  raw: Tally,
  leftovers: Tally,
  tools: [ItemId],
) -> Bool {
  every item: ItemId {
    added = if tools.has(item) and old_raw.count(item) == 0 { 1 } else { 0 }
    raw.count(item) == old_raw.count(item) + added
      and leftovers.count(item) == old_leftovers.count(item) + added
  }
}

fn add_ingredients(edit raw: Tally, ingredients: [Stack], batches: Amount) {
  claim if succeeds {
    every item: ItemId {
      raw.count(item) == (old raw).count(item) + batches * count_in(ingredients, item)
    }
  }

  for at, stack in ingredients {
    invariant every item: ItemId {
      raw.count(item) == (old raw).count(item) + batches * count_in(ingredients[..at], item)
    }

    raw.add(stack.item, times(stack, batches))
  }
}

fn times(stack: Stack, batches: Amount) -> Amount {
  stack.count.checked_mul(batches) else fail TooMany { item: stack.item }
}

// How many there are of each item.
pub type Tally { counts: Map<ItemId, book.Count> = Map() }

pub fn Tally.count(self, item: ItemId) -> Amount { @counts.get(item) else 0 }

pub fn Tally.items(self) -> List<ItemId> { @counts.keys() }

fn Tally.add(edit self, item: ItemId, amount: Amount) {
  if amount > 0 {
    @counts[item] = @count(item).checked_add(amount) else fail TooMany { item }
  }
}

fn Tally.remove(edit self, item: ItemId) -> Amount { @counts.swap_remove(item) else 0 }
