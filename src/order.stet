// The order to craft things in.
import graph
import ./book { ItemId, Recipe }
import ./choices { Choices }
import ./tool_order

// Returns the chosen recipe for the goal and for all that it depends on. Each comes once, and after
// those that make its inputs.
pub fn crafting_order(choices: Choices, goal: ItemId) -> List<Recipe> {
  items = graph.reachable([goal], item => choices.recipes.get(item)?.inputs() else [])
  recipes = items.keys().filter_map(item => choices.recipes.get(item))
  var waits_for = suppliers(recipes)
  for (step, earlier) in tool_order.waits(recipes, waits_for) { waits_for[step].push(earlier) }

  steps = graph.Graph.of_lists(waits_for).reverse_toposort() catch _ {
    panic("no step waits for itself")
  }

  steps.map(step => recipes[step])
}

// For each recipe, the positions of those that make its inputs.
fn suppliers(recipes: [Recipe]) -> List<List<Int>> {
  var makers = Map<ItemId, Int>()
  for step, recipe in recipes { makers[recipe.output.item] = step }
  recipes.map(recipe => recipe.inputs().filter_map(input => makers.get(input)))
}
