// A slow and plain account of crafting, to judge the program by. It shares none of its code.
import graph
import ./book { ItemId, Recipe, Stack }
import ./step { Step }

pub type Picks = Map<ItemId, Recipe>

pub fn inputs(recipe: Recipe) -> List<ItemId> {
  recipe.ingredients.map(stack => stack.item) + recipe.tools.map(tool => tool.item)
}

pub fn count_of(stacks: [Stack], item: ItemId) -> Int {
  stacks.first_where(stack => stack.item == item)?.count else 0
}

// The earliest of the lines that are one recipe with this line.
pub fn earliest_alike(lines: [Recipe], line: Recipe) -> Recipe {
  if line.products.size == 1 { return line }
  lines.first_where(other => {
    Set.of(other.products) == Set.of(line.products)
      and Set.of(other.ingredients) == Set.of(line.ingredients)
      and Set.of(other.tools) == Set.of(line.tools)
      and other.station == line.station
  }) else panic("it's one of the lines")
}

// Whether it takes `other` to make `item`, however far down.
pub fn depends_on(picks: Picks, item: ItemId, other: ItemId) -> Bool {
  recipe = picks.get(item) else return false
  inputs(recipe).any(input => input == other or depends_on(picks, input, other))
}

// These items, and all the first products that can be made from them.
pub fn can_be_made(recipes: [Recipe], take items: Set<ItemId>) -> Set<ItemId> {
  while recipes.first_where(recipe => {
    not items.has(recipe.products[0].item) and inputs(recipe).all(input => items.has(input))
  }) is some(recipe) {
    _ = items.add(recipe.products[0].item)
  }

  items
}

// The recipes that it may take to make the goal, in no particular order.
pub fn recipes_for(picks: Picks, goal: ItemId) -> List<Recipe> {
  var recipes = List<Recipe>()
  for item, recipe in picks {
    if item == goal or depends_on(picks, goal, item) { recipes.push_unique(recipe) }
  }

  recipes
}

fn supplies(picks: Picks, maker: Recipe, user: Recipe) -> Bool {
  inputs(user).any(input => picks.get(input) == maker)
}

// Each order of these recipes in which nothing is needed before its pick has made it.
pub fn all_orders(picks: Picks, recipes: [Recipe]) -> List<List<Recipe>> {
  if recipes.is_empty() { return [[]] }
  var orders = List<List<Recipe>>()
  for last in recipes {
    if recipes.any(recipe => supplies(picks, last, recipe)) { continue }
    for earlier in all_orders(picks, recipes.filter(recipe => recipe != last)) {
      orders.push(earlier + [last])
    }
  }

  orders
}

// A goal, and the order that it's crafted in. Its totals are wider than the program's.
pub data Job {
  goal: Stack,
  picks: Picks,
  order: List<Recipe>,
  // How many of each by-product are counted on, from the step at each position. A circle has no
  // one answer, so these are taken from the program, and `counts_its_by_products` checks them.
  counted: Map<(Int, ItemId), i128> = Map(),
}

pub fn Job.following(goal: Stack, picks: Picks, steps: [Step]) -> Job {
  var job = Job { goal, picks, order: steps.map(step => step.recipe) }
  for at, step in steps {
    for stack in job.by_products(step.recipe) {
      if step.uncounted.has(stack.item) { continue }
      job.counted[(at, stack.item)] = i128(step.batches) * stack.count
    }
  }

  job
}

pub fn Job.recipe(self, item: ItemId) -> Recipe? {
  @order.first_where(recipe => @picks.get(item) == recipe)
}

pub fn Job.picked_products(self, recipe: Recipe) -> List<Stack> {
  recipe.products.filter(stack => @picks.get(stack.item) == recipe)
}

fn Job.by_products(self, recipe: Recipe) -> List<Stack> {
  recipe.products.filter(stack => @picks.get(stack.item) != recipe)
}

pub fn Job.is_wanted(self, item: ItemId) -> Bool {
  item == @goal.item or @order.flat_map(inputs).has(item)
}

// How many go into other things, or are what was asked for.
fn Job.used_up(self, item: ItemId) -> i128 {
  var total: i128 = if item == @goal.item { @goal.count } else { 0 }
  for recipe in @order {
    for stack in recipe.ingredients {
      if stack.item == item { total += @batches(recipe) * stack.count }
    }
  }

  total
}

// How many of a tool no step uses up after their last job, if these batches are run in that order.
fn Job.survivors(self, order: [Recipe], item: ItemId) -> i128 {
  var idle: i128 = 0
  for recipe in order {
    count = count_of(recipe.ingredients, item)
    if idle > 0 and count > 0 { idle -= @batches(recipe) * count }
    idle = max(idle, count_of(recipe.tools, item))
  }

  idle
}

// How far short a player would fall who had only the by-products.
fn Job.needed(self, item: ItemId) -> i128 {
  var held: i128 = 0, short: i128 = 0
  for at, recipe in @order {
    batches = if inputs(recipe).has(item) { @batches(recipe) } else { 0 }
    if batches > 0 {
      held -= batches * count_of(recipe.ingredients, item)
      short = max(short, count_of(recipe.tools, item) - held)
    }

    held += @counted.get((at, item)) else 0
  }

  if item == @goal.item { max(short, @goal.count - held) } else { short }
}

pub fn Job.batches(self, recipe: Recipe) -> i128 {
  each_needs =
    @picked_products(recipe).map(stack => (@needed(stack.item) + stack.count - 1) / stack.count)
  each_needs.max() else panic("it's picked for nothing")
}

pub fn Job.made(self, recipe: Recipe, item: ItemId) -> i128 {
  count = count_of(recipe.products, item)
  if count == 0 { 0 } else { @batches(recipe) * count }
}

// How many are made or gathered.
pub fn Job.obtained(self, item: ItemId) -> i128 {
  var total = @gathered(item)
  for recipe in @order { total += @made(recipe, item) }
  total
}

pub fn Job.left_over(self, item: ItemId) -> i128 { @obtained(item) - @used_up(item) }

pub fn Job.gathered(self, item: ItemId) -> i128 {
  if @picks.has(item) { 0 } else { @needed(item) }
}

// How many of the item are taken from each step's by-products, the earliest first.
pub fn Job.by_products_used(self, item: ItemId) -> List<(i128, Recipe)> {
  var rest = @used_up(item) + @survivors(@order, item) - @needed(item)
  var shares = List<(i128, Recipe)>()
  for at, recipe in @order {
    share = min(rest, @counted.get((at, item)) else 0)
    if share > 0 { shares.push((share, recipe)) }
    rest -= share
  }

  shares
}

// Whether each step has to run, and no other picked recipe does.
pub fn Job.has_the_right_steps(self) -> Bool {
  @order.all(recipe => @batches(recipe) > 0 and @order.count(other => other == recipe) == 1)
    and @has_enough_steps()
}

fn Job.has_enough_steps(self) -> Bool {
  @picks.all((item, recipe) => @order.has(recipe) or @needed(item) == 0)
}

// Whether each by-product is counted in full, or else could change its own step's batches.
pub fn Job.counts_its_by_products(self) -> Bool {
  @positions().all(at => @by_products(@order[at]).all(stack => {
    if @counted.get((at, stack.item)) is some(count) {
      return count == @made(@order[at], stack.item)
    }

    @closes_circle(@order[at], stack.item)
  }))
}

fn Job.closes_circle(self, giver: Recipe, by_product: ItemId) -> Bool {
  maker = @picks.get(by_product) else return false
  graph.reachable([maker], recipe => @affected_by(recipe)).has(giver)
}

// Whether a by-product that comes in time to be used could change its own step's batches.
pub fn Job.has_circle(self) -> Bool {
  @positions().any(at => @by_products(@order[at]).any(stack => {
    is_used = stack.item == @goal.item or @order[at + 1..].flat_map(inputs).has(stack.item)
    is_used and @closes_circle(@order[at], stack.item)
  }))
}

fn Job.positions(self) -> List<Int> { List.filled_by(@order.size, at => at) }

// The recipes whose batches could change with this one's. One that's dropped could be needed again.
fn Job.affected_by(self, recipe: Recipe) -> List<Recipe> {
  items = inputs(recipe) + @by_products(recipe).map(stack => stack.item)
  items.filter_map(item => @picks.get(item))
}

// Whether one step gives a by-product that another could use.
fn Job.could_serve(self, giver: Recipe, user: Recipe) -> Bool {
  giver != user and @by_products(giver).any(stack => inputs(user).has(stack.item))
}

// Whether a by-product only comes too late for a step that has to be before it, for the sake of an
// input or of another by-product.
pub fn Job.gives_by_products_early(self) -> Bool {
  @positions().all(giver => {
    waited_for = graph.reachable([giver], at => @positions()[..at].filter(earlier => {
      supplies(@picks, @order[earlier], @order[at]) or @could_serve(@order[earlier], @order[at])
    }))

    @positions()[..giver]
      .all(user => waited_for.has(user) or not @could_serve(@order[giver], @order[user]))
  })
}

// The possible orders of these steps that give each by-product in time for all that it is now.
pub fn Job.other_orders(self) -> List<List<Recipe>> {
  all_orders(@picks, @order).filter(order => @positions().all(at => {
    before = order[..order.find(@order[at]) else panic("it has every step")]
    @order[..at].all(giver => before.has(giver) or not @could_serve(giver, @order[at]))
  }))
}

// Whether no other order saves all the tools that this one does, and more.
pub fn Job.is_best(self, possible: [List<Recipe>]) -> Bool {
  tools = Set.of(@order.flat_map(recipe => recipe.tools.map(tool => tool.item))).keys()
  surviving = tools.map(tool => @survivors(@order, tool))
  not possible.any(order => is_less(tools.map(tool => @survivors(order, tool)), surviving))
}

// Whether some count is lower, and none is higher.
fn is_less(counts: [i128], others: [i128]) -> Bool {
  counts != others and List.filled_by(counts.size, at => at).all(at => counts[at] <= others[at])
}

// Whether no other order takes fewer of some item, and no more of any. To gather an item that was
// a by-product is to take more, since it goes on the bill.
pub fn Job.is_thriftiest(self, possible: [List<Recipe>]) -> Bool {
  items = Set.of(@order.flat_map(inputs)).keys()
  taken = @takings(items)
  not possible.any(order => {
    job = @reordered(order) else return false
    is_less(job.takings(items), taken) and job.has_enough_steps()
  })
}

fn Job.takings(self, items: [ItemId]) -> List<i128> {
  items.map(item => @obtained(item)) + items.map(item => @gathered(item))
}

// Counts the by-products again until they agree with the batches, which only a circle can prevent.
fn Job.reordered(self, order: [Recipe]) -> Job? {
  var job = Job { goal: @goal, picks: @picks, order }
  for (at, item), count in @counted {
    job.counted[(order.find(@order[at]) else panic("it has every step"), item)] = count
  }

  for _ in order {
    given = Map.of(job.counted.keys(), ((at, item)) => ((at, item), job.made(order[at], item)))
    if given == job.counted { return job }
    job.counted = given
  }

  none
}
