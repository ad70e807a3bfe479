// Why the steps are the picked recipes, each once.
part of order

// A list of `count` steps that has them all has no room for a repeat.
proof fn no_room_for_repeats(steps: [u32], count: Int) {
  require steps.size == count
  require every step in 0..count {
    any listed in steps { listed == step }
  }

  claim every at, step in steps {
    every earlier in 0..at { steps[earlier] != step }
  }

  spec numbers = steps.map(step => Int(step))
  pigeonhole(range_list(0, count), step => step, numbers)
}

// A search has found these recipes, and has followed the inputs of the first `visited`.
spec fn is_search(
  choices: Choices,
  goal: ItemId,
  recipes: [Recipe],
  made: Set<ItemId>,
  visited: Int,
) -> Bool {
  0 <= visited <= recipes.size
    and made.has(goal)
    and makes_each_once(recipes)
    and (every item in made { makes(recipes, item) and is_wanted(goal, recipes, item) })
    and (every recipe in recipes {
      made.has(recipe.first_product().item)
        and choices.recipes.get(recipe.first_product().item) == recipe
    })
    and every at in 0..visited {
      every input: ItemId {
        if recipes[at].needs(input) and choices.recipes.has(input) { made.has(input) }
      }
    }
}
