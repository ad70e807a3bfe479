// A slow and plain account of crafting, to judge the program by. It shares none of its code.
import ./book { ItemId, Recipe, Stack }

pub type Picks = Map<ItemId, Recipe>

pub fn inputs(recipe: Recipe) -> List<ItemId> {
  recipe.ingredients.map(stack => stack.item) + recipe.tools
}

// Whether it takes `other` to make `item`, however far down.
pub fn depends_on(picks: Picks, item: ItemId, other: ItemId) -> Bool {
  recipe = picks.get(item) else return false
  inputs(recipe).any(input => input == other or depends_on(picks, input, other))
}

// The recipes that it takes to make the goal, in no particular order.
pub fn recipes_for(picks: Picks, goal: ItemId) -> List<Recipe> {
  picks.values().filter(recipe => {
    recipe.first_product().item == goal or depends_on(picks, goal, recipe.first_product().item)
  })
}

// Each order of these recipes in which nothing is needed before it's made.
pub fn all_orders(recipes: [Recipe]) -> List<List<Recipe>> {
  if recipes.is_empty() { return [[]] }
  var orders = List<List<Recipe>>()
  for last in recipes {
    if recipes.any(recipe => inputs(recipe).has(last.first_product().item)) { continue }
    for earlier in all_orders(recipes.filter(recipe => recipe != last)) {
      orders.push(earlier + [last])
    }
  }

  orders
}

// The tools that no step uses up after their last job. One of each is needed just to be a tool.
pub fn surviving_tools(order: [Recipe]) -> Set<ItemId> {
  var tools = Set<ItemId>()
  for recipe in order {
    for stack in recipe.ingredients { _ = tools.swap_remove(stack.item) }
    tools.extend(recipe.tools)
  }

  tools
}

// Whether no other order saves all the tools that this one does, and more.
pub fn is_best(order: [Recipe], possible: [List<Recipe>]) -> Bool {
  surviving = surviving_tools(order)
  not possible.any(other => {
    fewer = surviving_tools(other)
    fewer != surviving and surviving.has_all(fewer)
  })
}

// A goal, and the order that it's crafted in. Its totals are wider than the program's.
pub data Job { goal: Stack, order: List<Recipe> }

pub fn Job.recipe(self, item: ItemId) -> Recipe? {
  @order.first_where(recipe => recipe.first_product().item == item)
}

// How many go into other things, or are what was asked for.
fn Job.used_up(self, item: ItemId) -> i128 {
  var total: i128 = if item == @goal.item { @goal.count } else { 0 }
  for recipe in @order {
    for stack in recipe.ingredients {
      if stack.item == item { total += @batches(recipe) * stack.count }
    }
  }

  total
}

fn Job.needed(self, item: ItemId) -> i128 {
  @used_up(item) + if surviving_tools(@order).has(item) { 1 } else { 0 }
}

pub fn Job.batches(self, recipe: Recipe) -> i128 {
  (@needed(recipe.first_product().item) + recipe.first_product().count - 1)
    / recipe.first_product().count
}

// How many are made or gathered.
pub fn Job.obtained(self, item: ItemId) -> i128 {
  recipe = @recipe(item) else return @needed(item)
  @batches(recipe) * recipe.first_product().count
}

pub fn Job.left_over(self, item: ItemId) -> i128 { @obtained(item) - @used_up(item) }

pub fn Job.gathered(self, item: ItemId) -> i128 {
  if @recipe(item) is none { @needed(item) } else { 0 }
}

// Whether no other order takes fewer of some item, and no more of any.
pub fn Job.is_thriftiest(self, possible: [List<Recipe>]) -> Bool {
  items = @order.flat_map(inputs)
  taken = items.map(item => @obtained(item))
  not possible.any(order => {
    other = items.map(item => Job { goal: @goal, order }.obtained(item))
    other != taken and List.filled_by(items.size, at => at).all(at => other[at] <= taken[at])
  })
}
