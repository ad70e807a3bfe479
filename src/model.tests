// A slow and plain account of crafting, to judge the program by. It shares none of its code.
import ./book { ItemId, Recipe }

pub type Picks = Map<ItemId, Recipe>

pub fn inputs(recipe: Recipe) -> List<ItemId> {
  recipe.ingredients.map(stack => stack.item) + recipe.tools
}

// Whether it takes `other` to make `item`, however far down.
pub fn depends_on(picks: Picks, item: ItemId, other: ItemId) -> Bool {
  recipe = picks.get(item) else return false
  inputs(recipe).any(input => input == other or depends_on(picks, input, other))
}

// The recipes that it takes to make the goal, in no particular order.
pub fn recipes_for(picks: Picks, goal: ItemId) -> List<Recipe> {
  picks.values().filter(recipe => {
    recipe.output.item == goal or depends_on(picks, goal, recipe.output.item)
  })
}

// Each order of these recipes in which nothing is needed before it's made.
pub fn all_orders(recipes: [Recipe]) -> List<List<Recipe>> {
  if recipes.is_empty() { return [[]] }
  var orders = List<List<Recipe>>()
  for last in recipes {
    if recipes.any(recipe => inputs(recipe).has(last.output.item)) { continue }
    for earlier in all_orders(recipes.filter(recipe => recipe != last)) {
      orders.push(earlier + [last])
    }
  }

  orders
}

// The tools that no step uses up after their last job. One of each is needed just to be a tool.
pub fn surviving_tools(order: [Recipe]) -> Set<ItemId> {
  var tools = Set<ItemId>()
  for recipe in order {
    for stack in recipe.ingredients { _ = tools.swap_remove(stack.item) }
    tools.extend(recipe.tools)
  }

  tools
}
