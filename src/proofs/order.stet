// Why the steps are the picked recipes, each once.
part of order

// A list of `count` steps that has them all has no room for a repeat.
proof fn no_room_for_repeats(steps: [u32], count: Int) {
  require steps.size == count
  require every step in 0..count {
    any listed in steps { listed == step }
  }

  claim every at, step in steps {
    every earlier in 0..at { steps[earlier] != step }
  }

  spec numbers = steps.map(step => Int(step))
  pigeonhole(range_list(0, count), step => step, numbers)
}

// A search has found these steps, and has followed the inputs of the first `visited`.
spec fn is_search(
  choices: Choices,
  goal: ItemId,
  covered: Set<ItemId>,
  steps: [Step],
  made: Set<ItemId>,
  visited: Int,
) -> Bool {
  0 <= visited <= steps.size
    and made.has(goal)
    and makes_each_once(steps)
    and (every item: ItemId { made.has(item) == makes(steps, item) })
    and (every step in steps {
      follows_picks(choices, step) and is_useful(goal, steps, step)
    })
    and every at in 0..visited {
      every input: ItemId {
        if steps[at].recipe.needs(input) and choices.recipes.has(input) {
          made.has(input) or covered.has(input)
        }
      }
    }
}
