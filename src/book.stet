// The items and recipes of one game, linked in both directions.
import graph
import unicode

pub type ItemId = index of Book.items
pub type RecipeId = index of Book.recipes

pub type Count = Int where it >= 1

pub data Stack { item: ItemId, count: Count }

// What goes before a tool's name.
pub fn Stack.count_if_several(self) -> Text {
  if @count > 1 { "{@count.with_commas()} " } else { "" }
}

pub type Products = List<Stack> where it.size >= 1

// One batch uses up the ingredients and makes all the products. The tools survive it.
pub data Recipe {
  products: Products,
  ingredients: List<Stack> = [],
  // Each count is how many have to be at hand together, however many batches are run.
  tools: List<Stack> = [],
  // Where it's crafted. This is only a label, and is never counted.
  station: Text? = none,
}

pub fn Recipe.first_product(self) -> Stack { @products[0] }

pub fn Recipe.gives(self, item: ItemId) -> Bool { @products.any(stack => stack.item == item) }

pub fn Recipe.batch_size(self, item: ItemId) -> Int {
  claim result == count_in(@products, item)

  @products.sum(stack => if stack.item == item { Int(stack.count) } else { 0 })
}

pub spec fn count_in(stacks: [Stack], item: ItemId) -> Int {
  claim result >= 0
  claim (result > 0) == any stack in stacks { stack.item == item }

  stacks.sum(stack => if stack.item == item { Int(stack.count) } else { 0 })
}

pub spec fn largest_count(stacks: [Stack], item: ItemId) -> Int {
  claim result >= 0 and every stack in stacks { stack.item != item or stack.count <= result }
  claim result == 0 or any stack in stacks { stack.item == item and stack.count == result }

  last = stacks.last() else return 0
  count = if last.item == item { Int(last.count) } else { 0 }
  max(largest_count(stacks[..stacks.size - 1], item), count)
}

pub spec fn Recipe.needs(self, item: ItemId) -> Bool {
  (any tool in @tools { tool.item == item }) or any stack in @ingredients { stack.item == item }
}

// Everything that has to be at hand: the ingredients, and then the tools.
pub fn Recipe.inputs(self) -> List<ItemId> {
  claim every item: ItemId { result.has(item) == @needs(item) }

  @ingredients.map(stack => stack.item) + @tools.map(tool => tool.item)
}

fn Recipe.sorted(self) -> Recipe {
  Recipe {
    products: @products.sorted_by(stack => stack.item),
    ingredients: @ingredients.sorted_by(stack => stack.item),
    tools: @tools.sorted_by(tool => tool.item),
    station: @station,
  }
}

pub data Item {
  name: Text,
  // The file says to gather it, even if it has recipes.
  is_marked_raw: Bool = false,
  // The recipes that name it as their first product, and those that name it later.
  made_by: List<RecipeId> = [],
  also_made_by: List<RecipeId> = [],
  used_in: List<RecipeId> = [],
}

pub fn Item.recipes(self) -> List<RecipeId> { @made_by + @also_made_by }

// Items and recipes are in the order of the file.
pub type Book {
  pub readonly items: List<Item> = [],
  pub readonly recipes: List<Recipe> = [],
  by_key: Map<Text, ItemId> = Map(),
  // The earliest line for each recipe that has several products, by its sorted form.
  earliest: Map<Recipe, RecipeId> = Map(),
}

pub fn Book.new() -> Book { Book {} }

pub fn Book.name(self, item: ItemId) -> Str { @items[item].name }

// The item that a line makes first, which is the only one that can start with it.
pub fn Book.output(self, line: RecipeId) -> ItemId { @recipes[line].first_product().item }

// What picking this line picks. Lines with several products that differ only in their order are
// one recipe, so that it's one step whichever of them each product's pick came from.
pub fn Book.recipe_to_pick(self, line: RecipeId) -> read Recipe {
  @recipes[if @recipes[line].products.size > 1 { @earliest[@recipes[line].sorted()] } else { line }]
}

// Leads from each item to the inputs of these recipes for it.
pub fn Book.needs_by(self, recipes_of: fn(Item) -> List<RecipeId>) -> graph.Graph {
  graph.Graph.of(@items, (edges, item) => {
    for recipe in recipes_of(item) {
      for input in @recipes[recipe].inputs() { edges.add(Int(input)) }
    }
  })
}

// Names are compared without the characters that can't be seen, such as a soft hyphen.
pub fn visible(name: Str) -> Text {
  var text = ""
  for char in name.chars {
    if not unicode.is_default_ignorable(char) { text.push_char(char) }
  }

  text
}

fn key(name: Str) -> Text {
  unicode.name_key(visible(name).replace("‘", "'").replace("’", "'"))
}

pub fn Book.find(self, name: Str) -> ItemId? { @by_key.get(key(name)) }

// An item keeps the spelling that it was first given.
pub fn Book.find_or_add(edit self, name: Str) -> ItemId {
  if @find(name) is some(known) { return known }
  @items.push(Item { name })
  item = ItemId.at(@items, @items.size - 1)
  @by_key[key(name)] = item
  item
}

pub fn Book.mark_raw(edit self, item: ItemId) { @items[item].is_marked_raw = true }

pub fn Book.add_recipe(edit self, recipe: Recipe) {
  @recipes.push(recipe)
  id = RecipeId.at(@recipes, @recipes.size - 1)
  if recipe.products.size > 1 { _ = @earliest.get_or_insert(recipe.sorted(), id) }
  @items[recipe.first_product().item].made_by.push(id)
  for product in recipe.products[1..] { @items[product.item].also_made_by.push(id) }
  for input in Set.of(recipe.inputs()) { @items[input].used_in.push(id) }
}
