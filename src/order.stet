// The order to craft things in.
import graph
import ./book { ItemId, Recipe }
import ./choices { Choices }

// Returns the chosen recipe for the goal and for all that it depends on. Each comes once, and after
// those that make its inputs.
pub fn crafting_order(choices: Choices, goal: ItemId) -> List<Recipe> {
  items = graph.reachable([goal], item => choices.recipes.get(item)?.inputs() else [])
  recipes = items.keys().filter_map(item => choices.recipes.get(item))
  var waits_for = suppliers(recipes)
  for _, roles in tool_roles(recipes) { use_before_using_up(edit waits_for, roles) }

  steps = graph.Graph.of_lists(waits_for).reverse_toposort() catch _ {
    panic("no step waits for itself")
  }

  steps.map(step => recipes[step])
}

// For each recipe, the positions of those that make its inputs.
fn suppliers(recipes: [Recipe]) -> List<List<Int>> {
  var makers = Map<ItemId, Int>()
  for step, recipe in recipes { makers[recipe.output.item] = step }
  recipes.map(recipe => recipe.inputs().filter_map(input => makers.get(input)))
}

// The steps that need an item as a tool, and those that use it up as an ingredient.
type Roles { users: List<Int> = [], consumers: List<Int> = [] }

fn tool_roles(recipes: [Recipe]) -> Map<ItemId, Roles> {
  var tools = Map<ItemId, Roles>()
  for step, recipe in recipes {
    for tool in recipe.tools { tools.get_or_insert(tool, Roles {}).users.push(step) }
  }

  for step, recipe in recipes {
    for stack in recipe.ingredients {
      if edit tools.get(stack.item) is some(roles) { roles.consumers.push(step) }
    }
  }

  tools
}

// A furnace that goes into a machine can do all the smelting first, which saves making a second.
// So one of its consumers waits for all its users, unless each has to come before one of them.
fn use_before_using_up(edit waits_for: List<List<Int>>, roles: Roles) {
  if roles.consumers.is_empty() { return }
  earlier = graph.reachable(roles.users.flat_map(user => waits_for[user]), step => waits_for[step])
  last = roles.consumers.first_where(consumer => not earlier.has(consumer)) else return
  waits_for[last].extend(roles.users.filter(user => user != last))
}
