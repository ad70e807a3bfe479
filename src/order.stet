// The order to craft things in.
part proofs/order

import graph
import ./book { ItemId, Recipe, Stack }
import ./by_product_order
import ./choices { Choices }
import ./hindsight { Hindsight }
import ./step { Step }
import ./tool_order

pub spec fn makes(steps: [Step], item: ItemId) -> Bool {
  any step in steps { step.picked_for.has(item) }
}

pub spec fn follows_picks(choices: Choices, step: Step) -> Bool {
  every item: ItemId {
    step.picked_for.has(item) == (choices.recipes.get(item) == step.recipe)
  }
}

// These are the picked recipes for the goal and for all that it depends on, and no others. An item
// that's covered by by-products doesn't need one.
pub spec fn are_picked_for(
  choices: Choices,
  goal: ItemId,
  covered: Set<ItemId>,
  steps: [Step],
) -> Bool {
  (every step in steps {
    follows_picks(choices, step) and is_useful(goal, steps, step)
  })
    and every item: ItemId {
      if choices.recipes.has(item) and is_wanted(goal, steps, item) {
        makes(steps, item) or covered.has(item)
      }
    }
}

pub spec fn is_wanted(goal: ItemId, steps: [Step], item: ItemId) -> Bool {
  item == goal or any step in steps { step.recipe.needs(item) }
}

pub spec fn is_useful(goal: ItemId, steps: [Step], step: Step) -> Bool {
  any item in step.picked_for { is_wanted(goal, steps, item) }
}

pub spec fn makes_each_once(steps: [Step]) -> Bool {
  every at, step in steps {
    every earlier in 0..at {
      every item in step.picked_for { not steps[earlier].picked_for.has(item) }
    }
  }
}

// No step needs what it's picked for, or what a later one is.
pub spec fn makes_inputs_first(steps: [Step]) -> Bool {
  every at, step in steps {
    every later in at..steps.size { not supplies(steps[later], step) }
  }
}

pub spec fn supplies(supplier: Step, user: Step) -> Bool {
  any item in supplier.picked_for { user.recipe.needs(item) }
}

// The search is breadth first, so those nearest the goal come first.
pub fn picked_steps(choices: Choices, goal: ItemId, covered: Set<ItemId>) -> List<Step> {
  claim are_picked_for(choices, goal, covered, result) and makes_each_once(result)

  var steps: List<Step> = [step_for(choices, choices.recipes.get(goal) else return [])]
  var made = Set.of(steps[0].picked_for), next: Size = 0
  while next < steps.size {
    // Once every step that was found has been followed, this says that none is missing.
    invariant is_search(choices, goal, covered, steps, made, next)

    inputs = steps[next].recipe.inputs()
    spec user = steps[next]
    for at, input in inputs {
      invariant is_search(choices, goal, covered, steps, made, next)
      invariant next < steps.size and steps[next] == user
      invariant every seen in inputs[..at] {
        made.has(seen) or covered.has(seen) or not choices.recipes.has(seen)
      }

      if made.has(input) or covered.has(input) { continue }
      if choices.recipes.get(input) is some(recipe) {
        found = step_for(choices, recipe)
        made.extend(found.picked_for)
        steps.push(found)
      }
    }

    next += 1
  }

  steps
}

fn step_for(choices: Choices, recipe: Recipe) -> Step {
  claim result.recipe == recipe and follows_picks(choices, result)

  var picked_for = recipe.products.map(product => product.item)
  picked_for.retain(item => choices.recipes.get(item) == recipe)
  Step { recipe, picked_for }
}

pub fn in_order(steps: [Step], goal: Stack, learned: Hindsight) -> List<Step> {
  proved require makes_each_once(steps)
  claim every step in steps { result.has(step) }
  claim every step in result { steps.has(step) }
  claim makes_each_once(result) and makes_inputs_first(result)

  // By-products have their say first, and tools are saved where that leaves room.
  earlier = by_product_order.waits(steps, supply_waits(steps))
  waits = earlier.pairs + tool_order.waits(steps, goal, earlier, learned)
  sorted_steps(earlier.node_count, waits).filter(node => node < steps.size).map(at => steps[at])
}

// Puts the steps in the order of these positions.
pub fn rearranged(steps: [Step], positions: [Int]) -> List<Step> {
  proved require makes_each_once(steps)
  claim every step in steps { result.has(step) }
  claim every step in result { steps.has(step) }
  claim makes_each_once(result) and makes_inputs_first(result)

  var in_turn = List<(Int, Int)>()
  for at in 1..positions.size { in_turn.push((positions[at], positions[at - 1])) }
  sorted_steps(steps.size, supply_waits(steps) + in_turn).map(at => steps[at])
}

// Pairs the position of each step with those of the steps that are picked for its inputs.
pub fn supply_waits(steps: [Step]) -> List<(Int, Int)> {
  proved require makes_each_once(steps)
  claim every user, step in steps {
    every supplier, other in steps {
      if supplies(other, step) { result.has((user, supplier)) }
    }
  }

  var makers = Map<ItemId, Int>(), waits = List<(Int, Int)>()
  for maker, step in steps {
    invariant every at in 0..maker {
      every item in steps[at].picked_for { makers.get(item) == at }
    }

    for item in step.picked_for { makers[item] = maker }
  }

  for user, step in steps {
    invariant every at in 0..user {
      every supplier, other in steps {
        if supplies(other, steps[at]) { waits.has((at, supplier)) }
      }
    }

    waits += step.recipe.inputs().filter_map(input => makers.get(input)).map(maker => (user, maker))
  }

  waits
}

// Lists each step once, after all those that it waits for.
fn sorted_steps(count: Size, waits: [(Int, Int)]) -> List<u32> {
  claim every step in result { step < count }
  claim every step in 0..count {
    any listed in result { listed == step }
  }

  claim every at, step in result {
    every earlier in 0..at { result[earlier] != step }
  }

  claim every at, step in result {
    every later in at..result.size { not waits.has((Int(step), Int(result[later]))) }
  }

  waits_for = graph.Graph.from_edges(count, waits) else panic("the waits are between steps")
  steps = waits_for.reverse_toposort() catch _ { panic("no step waits for itself") }
  proof no_room_for_repeats(steps, count)
  steps
}
