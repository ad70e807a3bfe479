// The order to craft things in.
part proofs/order

import graph
import ./book { ItemId, Recipe, Stack }
import ./choices { Choices }
import ./tool_order

pub spec fn makes(recipes: [Recipe], item: ItemId) -> Bool {
  any recipe in recipes { recipe.first_product().item == item }
}

// These are the picked recipes for the goal and for all that it depends on, and no others.
pub spec fn are_picked_for(choices: Choices, goal: ItemId, recipes: [Recipe]) -> Bool {
  (every recipe in recipes { choices.recipes.get(recipe.first_product().item) == recipe })
    and every item: ItemId {
      makes(recipes, item) == (choices.recipes.has(item) and is_wanted(goal, recipes, item))
    }
}

pub spec fn is_wanted(goal: ItemId, recipes: [Recipe], item: ItemId) -> Bool {
  item == goal or any recipe in recipes { recipe.needs(item) }
}

pub spec fn makes_each_once(recipes: [Recipe]) -> Bool {
  every at, recipe in recipes {
    every earlier in 0..at {
      recipes[earlier].first_product().item != recipe.first_product().item
    }
  }
}

// No recipe needs what it makes, or what a later one does.
pub spec fn makes_inputs_first(recipes: [Recipe]) -> Bool {
  every at, recipe in recipes {
    every later in at..recipes.size { not recipe.needs(recipes[later].first_product().item) }
  }
}

pub fn crafting_order(choices: Choices, goal: Stack) -> List<Recipe> {
  claim are_picked_for(choices, goal.item, result)
  claim makes_each_once(result) and makes_inputs_first(result)

  in_order(picked_recipes(choices, goal.item), goal)
}

// The search is breadth first, so those nearest the goal come first.
fn picked_recipes(choices: Choices, goal: ItemId) -> List<Recipe> {
  claim are_picked_for(choices, goal, result) and makes_each_once(result)

  var recipes: List<Recipe> = [choices.recipes.get(goal) else return []]
  var made = Set.of([goal]), next: Size = 0
  while next < recipes.size {
    // Once every recipe that was found has been followed, this says that none is missing.
    invariant is_search(choices, goal, recipes, made, next)

    inputs = recipes[next].inputs()
    spec user = recipes[next]
    for at, input in inputs {
      invariant is_search(choices, goal, recipes, made, next)
      invariant next < recipes.size and recipes[next] == user
      invariant every seen in inputs[..at] { made.has(seen) or not choices.recipes.has(seen) }

      if choices.recipes.get(input) is some(recipe) and made.add(input) { recipes.push(recipe) }
    }

    next += 1
  }

  recipes
}

fn in_order(recipes: [Recipe], goal: Stack) -> List<Recipe> {
  proved require makes_each_once(recipes)
  claim every recipe in recipes { result.has(recipe) }
  claim every recipe in result { recipes.has(recipe) }
  claim makes_each_once(result) and makes_inputs_first(result)

  supplies = supply_waits(recipes)
  steps = sorted_steps(recipes.size, supplies + tool_order.waits(recipes, goal, supplies))
  steps.map(step => recipes[step])
}

// Pairs the position of each recipe with those of the recipes that make its inputs.
fn supply_waits(recipes: [Recipe]) -> List<(Int, Int)> {
  proved require makes_each_once(recipes)
  claim every step, recipe in recipes {
    every supplier, other in recipes {
      if recipe.needs(other.first_product().item) { result.has((step, supplier)) }
    }
  }

  var makers = Map<ItemId, Int>(), waits = List<(Int, Int)>()
  for step, recipe in recipes {
    invariant every at in 0..step { makers.get(recipes[at].first_product().item) == at }

    makers[recipe.first_product().item] = step
  }

  for step, recipe in recipes {
    invariant every at in 0..step {
      every supplier, other in recipes {
        if recipes[at].needs(other.first_product().item) { waits.has((at, supplier)) }
      }
    }

    waits += recipe.inputs().filter_map(input => makers.get(input)).map(maker => (step, maker))
  }

  waits
}

// Lists each step once, after all those that it waits for.
fn sorted_steps(count: Size, waits: [(Int, Int)]) -> List<u32> {
  claim every step in result { step < count }
  claim every step in 0..count {
    any listed in result { listed == step }
  }

  claim every at, step in result {
    every earlier in 0..at { result[earlier] != step }
  }

  claim every at, step in result {
    every later in at..result.size { not waits.has((Int(step), Int(result[later]))) }
  }

  waits_for = graph.Graph.from_edges(count, waits) else panic("the waits are between steps")
  steps = waits_for.reverse_toposort() catch _ { panic("no step waits for itself") }
  proof no_room_for_repeats(steps, count)
  steps
}
