// The accounts: what to gather for the steps, and what's left over after them.
//
// They're kept backward. They start as "gather the goal", and each step that's put before the rest
// trades its products for its inputs. That's exact for any steps. Without by-products it also
// gives their batches, and with them it checks the batches that a ledger has counted.
part proofs/plan, proofs/batches

import ./book { ItemId, Stack, count_in, largest_count }
import ./choices { Choices }
import ./order {
  are_picked_for, follows_picks, is_useful, is_wanted, makes, makes_each_once, makes_inputs_first,
}
import ./schedule
import ./step { Amount, Step }

// The total for this item doesn't fit in an Int.
pub data TooMany { item: ItemId }

pub type Plan {
  pub readonly goal: Stack,
  pub readonly raw: Tally,
  // The crafting order.
  pub readonly steps: List<Step>,
  // This includes the tools.
  pub readonly leftovers: Tally,
}
  // With the raw materials, no step runs short, and exactly the leftovers remain beside the goal.
  // With fewer of any of them, the steps can't be finished.
  claim every item: ItemId {
    takes_exactly(@steps, @goal, item, @raw.count(item), @leftovers.count(item))
  }

  // No step is idle, and nothing is both made by its pick and gathered.
  claim every step in @steps {
    step.batches >= 1 and every item in step.picked_for { @raw.count(item) == 0 }
  }

  // One batch fewer wouldn't make enough of a product that the step is picked for, even with all
  // the by-products that are counted.
  claim every at, step in @steps {
    any item in step.picked_for { needs_last_batch(@steps, @goal, at, item) }
  }

  // Each step is there for a product that it's picked for, and not for a by-product's sake.
  claim every step in @steps {
    any item in step.picked_for {
      is_wanted(@goal.item, @steps, item) or total_uncounted(@steps, item) > 0
    }
  }

  // An item that's only a tool is obtained at most once: its largest count is gathered, or the
  // batches that it takes to reach that count are made.
  claim every item: ItemId {
    if is_never_used_up(@steps, @goal, item) { @raw.count(item) <= most_as_tool(@steps, item) }
  }

  claim every step in @steps {
    any item in step.picked_for {
      made(step, item) - count_in(step.recipe.products, item) < most_as_tool(@steps, item)
        or not is_never_used_up(@steps, @goal, item)
        or total_uncounted(@steps, item) > 0
    }
  }

  // Nothing goes to waste. All that's left over is a tool's count, the by-products, and less
  // than a batch of a product that decides the batches.
  claim every item: ItemId {
    @leftovers.count(item)
      <= min(@raw.count(item), most_as_tool(@steps, item)) + total_made(@steps, item)
  }

  claim every step in @steps {
    any item in step.picked_for {
      extra = total_given(@steps, item) + total_uncounted(@steps, item)
      @leftovers.count(item) - extra
        < count_in(step.recipe.products, item) + most_as_tool(@steps, item)
    }
  }

spec fn is_never_used_up(steps: [Step], goal: Stack, item: ItemId) -> Bool {
  item != goal.item and every step in steps { used_up(step, item) == 0 }
}

spec fn as_tool(step: Step, item: ItemId) -> Int { largest_count(step.recipe.tools, item) }

spec fn most_as_tool(steps: [Step], item: ItemId) -> Int {
  claim result >= 0 and every step in steps { as_tool(step, item) <= result }
  claim result == 0 or any step in steps { as_tool(step, item) == result }

  first = steps.first() else return 0
  max(as_tool(first, item), most_as_tool(steps[1..], item))
}

spec fn takes_exactly(steps: [Step], goal: Stack, item: ItemId, raw: Int, leftover: Int) -> Bool {
  left_after(steps, goal, item, raw) is some(left)
    and left == leftover
    and every fewer in 0..raw { left_after(steps, goal, item, fewer) is none }
}

spec fn needs_last_batch(steps: [Step], goal: Stack, at: Int, item: ItemId) -> Bool {
  step = steps.get(at) else return false
  spare = total_given(steps[..at], item) - total_uncounted(steps, item)
  held = spare + made(step, item) - count_in(step.recipe.products, item)
  left_after(steps[at + 1..], goal, item, held) is none
}

// Plays the steps for one item, starting with `held` of it, and hands over the goal. Returns how
// many remain, or none if they ran short.
spec fn left_after(steps: [Step], goal: Stack, item: ItemId, held: Int) -> Int? {
  step = steps.first() else {
    wanted = if item == goal.item { goal.count } else { 0 }
    return if held < wanted { none } else { held - wanted }
  }

  kept = held - used_up(step, item)
  if kept < as_tool(step, item) { return none }
  left_after(steps[1..], goal, item, kept + made(step, item))
}

spec fn used_up(step: Step, item: ItemId) -> Int {
  claim result >= 0

  step.batches * count_in(step.recipe.ingredients, item)
}

spec fn made(step: Step, item: ItemId) -> Int {
  claim result >= 0

  step.batches * count_in(step.recipe.products, item)
}

spec fn total_made(steps: [Step], item: ItemId) -> Int { steps.sum(step => made(step, item)) }

spec fn as_by_product(step: Step, item: ItemId) -> Int {
  if step.picked_for.has(item) { 0 } else { made(step, item) }
}

spec fn total_given(steps: [Step], item: ItemId) -> Int {
  steps.sum(step => as_by_product(step, item))
}

spec fn total_uncounted(steps: [Step], item: ItemId) -> Int {
  steps.sum(step => if step.uncounted.has(item) { as_by_product(step, item) } else { 0 })
}

spec fn gives_nothing(steps: [Step]) -> Bool {
  every item: ItemId {
    total_given(steps, item) == 0 and total_uncounted(steps, item) == 0
  }
}

// Whether any of the picked recipes that the goal depends on gives a by-product.
spec fn involves_by_products(choices: Choices, goal: ItemId) -> Bool {
  any steps: [Step] {
    are_picked_for(choices, goal, Set(), steps) and any step in steps { step.has_by_products() }
  }
}

pub fn Plan.new(goal: Stack, choices: Choices) -> Plan {
  claim if succeeds {
    result.goal == goal and every step in result.steps { follows_picks(choices, step) }
  }

  claim if succeeds {
    makes_each_once(result.steps) and makes_inputs_first(result.steps)
  }

  // The bill has only what's needed and has no picked recipe, and all of that which no step gives.
  claim if succeeds {
    every item: ItemId {
      if result.raw.count(item) > 0 {
        is_wanted(goal.item, result.steps, item) and not choices.recipes.has(item)
      } else {
        not is_wanted(goal.item, result.steps, item) or total_made(result.steps, item) > 0
      }
    }
  }

  // Without by-products no step is dropped, and the claims' allowances for them come to nothing.
  claim if succeeds and not involves_by_products(choices, goal.item) {
    are_picked_for(choices, goal.item, Set(), result.steps) and gives_nothing(result.steps)
  }

  picked = order.picked_steps(choices, goal.item, Set())
  Accounts { steps, raw, leftovers } = if picked.any(step => step.has_by_products()) {
    checked_accounts(goal, choices, picked)
  } else {
    counted_accounts(goal, schedule.order_without_by_products(picked, goal))
  }

  prove every step in steps { follows_picks(choices, step) }
  prove every item: ItemId { raw.count(item) == 0 or not choices.recipes.has(item) }
  prove every item: ItemId {
    is_thrifty(steps, goal, item, raw.count(item), leftovers.count(item))
  } by {
    exact_is_thrifty(steps, goal, item, raw.count(item), leftovers.count(item))
  }

  prove every step in steps {
    every item in step.picked_for { raw.count(item) == 0 and step.recipe.gives(item) }
  }

  prove every at, step in steps {
    any item in step.picked_for {
      decides_batches(steps, goal, step, item, leftovers.count(item))
    }
  } by {
    some_product_decides(steps, goal, at, raw, leftovers)
  }

  Plan { goal, raw, steps, leftovers }
}

type Accounts { steps: List<Step>, raw: Tally, leftovers: Tally }

// Gives each step the batches that the later ones call for. Nothing here is checked as it runs.
fn counted_accounts(goal: Stack, take steps: List<Step>) -> Accounts {
  proved require can_be_counted(steps, goal)
  claim if succeeds {
    result.are_right(goal) and differ_in_batches(old steps, result.steps)
  }

  claim if succeeds {
    gathers_the_rest(result.steps, goal, result.raw) and gives_nothing(result.steps)
  }

  // The one sum is a batch's size, which the reader has already refused if it's too large.
  claim never panics except [prelude.Slice.sum]

  var raw = Tally {}, leftovers = Tally {}
  raw.add(goal.item, goal.count)
  for at in reverse 0..steps.size {
    invariant differ_in_batches(old steps, steps) and is_counted(steps[at..], goal, raw, leftovers)

    spec needed = raw
    spec left = leftovers
    steps[at].batches = fewest_batches(steps[at], raw)
    put_first(edit raw, edit leftovers, steps[at])
    proof step_is_counted(steps, goal, at, needed, left, raw, leftovers)
  }

  proof counted_runs_fewest(steps, goal, raw, leftovers)
  Accounts { steps, raw, leftovers }
}

fn fewest_batches(step: Step, needed: Tally) -> Amount {
  proved require every item in step.picked_for { count_in(step.recipe.products, item) > 0 }
  claim are_fewest(step, result, needed)

  var batches: Amount = 0
  for item in step.picked_for {
    batches = max(batches, needed.count(item).ceil_div(step.recipe.batch_size(item)))
  }

  batches
}

// Panics if the ledger has miscounted, so it's only for the plans that need one.
fn checked_accounts(goal: Stack, choices: Choices, take picked: List<Step>) -> Accounts {
  proved require involves_by_products(choices, goal.item)
  proved require are_picked_for(choices, goal.item, Set(), picked) and makes_each_once(picked)
  claim if succeeds {
    result.are_right(goal) and every step in result.steps { follows_picks(choices, step) }
  }

  claim if succeeds {
    every item: ItemId { result.raw.count(item) == 0 or not choices.recipes.has(item) }
  }

  steps = schedule.steps_with_by_products(picked, choices, goal)
  var given = ByProducts.new(steps), raw = Tally {}, leftovers = Tally {}
  raw.add(goal.item, goal.count)
  for at, step in reverse steps {
    invariant are_exact(steps[at..], goal, raw, leftovers) and given.is_before(steps, at)

    spec needed = raw
    spec left = leftovers
    subtract_stacks(edit given.earlier, step.by_products(), step.batches)
    if not has_fewest_batches(step, raw, given) { panic("a step has a batch too many") }
    proof check_is_enough(steps, goal, at, raw, leftovers, given)

    put_first(edit raw, edit leftovers, step)
    proof step_is_exact(steps, goal, at, needed, left, raw, leftovers)
  }

  if raw.items().any(item => choices.recipes.has(item)) { panic("a step has too few batches") }
  Accounts { steps, raw, leftovers }
}

fn put_first(edit raw: Tally, edit leftovers: Tally, step: Step) {
  claim if succeeds { has_put_first(step, old raw, old leftovers, raw, leftovers) }

  add_products(edit raw, edit leftovers, step.recipe.products, step.batches)
  add_tools(edit raw, edit leftovers, step.recipe.tools)
  add_stacks(edit raw, step.recipe.ingredients, step.batches)
}

// `earlier` has those of the steps that the accounts haven't reached yet.
type ByProducts { earlier: Tally = Tally {}, uncounted: Tally = Tally {} }

spec fn ByProducts.is_before(self, steps: [Step], at: Int) -> Bool {
  0 <= at <= steps.size and every item: ItemId {
    @earlier.count(item) == total_given(steps[..at], item)
      and @uncounted.count(item) == total_uncounted(steps, item)
  }
}

fn ByProducts.new(steps: [Step]) -> ByProducts {
  claim if succeeds { result.is_before(steps, steps.size) }

  var given = ByProducts {}
  for at, step in steps {
    invariant given.is_before(steps[..at], at)

    add_stacks(edit given.earlier, step.by_products(), step.batches)
    add_stacks(edit given.uncounted, step.uncounted_by_products(), step.batches)
  }

  given
}

// `needed` is what the later steps need.
fn has_fewest_batches(step: Step, needed: Tally, given: ByProducts) -> Bool {
  step.batches >= 1 and step.picked_for.any(item => {
    spare = given.earlier.count(item) - given.uncounted.count(item)
    i128(step.batches - 1) * step.recipe.batch_size(item) + spare < needed.count(item)
  })
}

fn add_products(edit raw: Tally, edit leftovers: Tally, products: [Stack], batches: Amount) {
  claim if succeeds {
    has_added_products(old raw, old leftovers, raw, leftovers, products, batches)
  }

  for at, stack in products {
    invariant has_added_products(old raw, old leftovers, raw, leftovers, products[..at], batches)

    given = times(stack, batches)
    used = min(given, raw.count(stack.item))
    raw.subtract(stack.item, used)
    leftovers.add(stack.item, given - used)
  }
}

spec fn has_added_products(
  old_raw: Tally,
  old_leftovers: Tally,
  raw: Tally,
  leftovers: Tally,
  products: [Stack],
  batches: Int,
) -> Bool {
  every item: ItemId {
    surplus = batches * count_in(products, item) - old_raw.count(item)
    raw.count(item) == max(-surplus, 0)
      and leftovers.count(item) == old_leftovers.count(item) + max(surplus, 0)
  }
}

// A tool that a later step needs anyway, as a tool or as an ingredient, serves for this one too.
fn add_tools(edit raw: Tally, edit leftovers: Tally, tools: [Stack]) {
  claim if succeeds {
    has_added_tools(old raw, old leftovers, raw, leftovers, tools)
  }

  for at, tool in tools {
    invariant has_added_tools(old raw, old leftovers, raw, leftovers, tools[..at])

    missing = max(tool.count - raw.count(tool.item), 0)
    raw.add(tool.item, missing)
    leftovers.add(tool.item, missing)
  }
}

spec fn has_added_tools(
  old_raw: Tally,
  old_leftovers: Tally,
  raw: Tally,
  leftovers: Tally,
  tools: [Stack],
) -> Bool {
  every item: ItemId {
    added = max(largest_count(tools, item) - old_raw.count(item), 0)
    raw.count(item) == old_raw.count(item) + added
      and leftovers.count(item) == old_leftovers.count(item) + added
  }
}

fn add_stacks(edit tally: Tally, stacks: [Stack], batches: Amount) {
  claim if succeeds {
    every item: ItemId {
      tally.count(item) == (old tally).count(item) + batches * count_in(stacks, item)
    }
  }

  for at, stack in stacks {
    invariant every item: ItemId {
      tally.count(item) == (old tally).count(item) + batches * count_in(stacks[..at], item)
    }

    tally.add(stack.item, times(stack, batches))
  }
}

fn subtract_stacks(edit tally: Tally, stacks: [Stack], batches: Amount) {
  claim if succeeds {
    every item: ItemId {
      tally.count(item) == (old tally).count(item) - batches * count_in(stacks, item)
    }
  }

  for stack in stacks { tally.subtract(stack.item, times(stack, batches)) }
}

fn times(stack: Stack, batches: Amount) -> Amount {
  stack.count.checked_mul(batches) else fail TooMany { item: stack.item }
}

// How many there are of each item.
pub type Tally { counts: Map<ItemId, book.Count> = Map() }

pub fn Tally.count(self, item: ItemId) -> Amount { @counts.get(item) else 0 }

pub fn Tally.items(self) -> List<ItemId> { @counts.keys() }

fn Tally.add(edit self, item: ItemId, amount: Amount) {
  if amount > 0 {
    @counts[item] = @count(item).checked_add(amount) else fail TooMany { item }
  }
}

fn Tally.subtract(edit self, item: ItemId, amount: Amount) {
  require amount <= @count(item)

  rest = @count(item) - amount
  if rest > 0 { @counts[item] = rest } else { _ = @counts.swap_remove(item) }
}
