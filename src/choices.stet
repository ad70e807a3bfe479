// Which recipe makes each item. An item that has none is gathered as a raw material.
part proofs/choices

import ./book { ItemId, Recipe }

pub type Choices { pub readonly recipes: Map<ItemId, Recipe> = Map() }
  claim every item, recipe in @recipes { recipe.output.item == item }
  // No item depends on itself, as an ingredient or as a tool, however long the chain.
  claim every items: [ItemId] { not is_loop(@recipes, items) }

// Each of these items needs the next, and the last is the first again.
pub data Loop { items: List<ItemId> }

spec fn needs(recipes: Map<ItemId, Recipe>, item: ItemId, input: ItemId) -> Bool {
  recipes.get(item) is some(recipe) and recipe.needs(input)
}

spec fn is_loop(recipes: Map<ItemId, Recipe>, items: [ItemId]) -> Bool {
  items.size >= 2
    and items[0] == items[items.size - 1]
    and every at in 1..items.size { needs(recipes, items[at - 1], items[at]) }
}

// What `needs` would say once `recipe` was chosen.
spec fn would_need(
  recipes: Map<ItemId, Recipe>,
  recipe: Recipe,
  item: ItemId,
  input: ItemId,
) -> Bool {
  if item == recipe.output.item { recipe.needs(input) } else { needs(recipes, item, input) }
}

pub spec fn would_loop(recipes: Map<ItemId, Recipe>, recipe: Recipe, items: [ItemId]) -> Bool {
  items.size >= 2
    and items[0] == recipe.output.item
    and items[items.size - 1] == recipe.output.item
    and every at in 1..items.size { would_need(recipes, recipe, items[at - 1], items[at]) }
}

pub fn Choices.new() -> Choices { Choices {} }

// Makes this the recipe for its output, unless that would then depend on itself.
pub fn Choices.choose(edit self, recipe: Recipe) {
  claim if succeeds { @recipes.get(recipe.output.item) == recipe }
  claim every other: ItemId {
    other == recipe.output.item or @recipes.get(other) == (old @recipes).get(other)
  }

  claim if fails Loop { items } {
    identical(self, old self) and would_loop(@recipes, recipe, items)
  }

  _below = dependencies(@recipes, recipe)
  @recipes[recipe.output.item] = recipe
  prove every items: [ItemId] { not is_loop(@recipes, items) } by {
    no_new_loop(old @recipes, @recipes, recipe, _below, items)
  }
}

pub fn Choices.gather(edit self, item: ItemId) {
  claim not @recipes.has(item)
  claim every other: ItemId {
    other == item or @recipes.get(other) == (old @recipes).get(other)
  }

  _ = @recipes.swap_remove(item)
}

// Returns everything that the recipe depends on, each with the item that led to it. Fails if the
// recipe's own output is among them. The search is breadth first, so that it finds a shortest loop.
fn dependencies(recipes: Map<ItemId, Recipe>, recipe: Recipe) -> Map<ItemId, ItemId> {
  claim if succeeds { is_complete(recipes, recipe, result) }
  claim if fails Loop { items } { would_loop(recipes, recipe, items) }

  output = recipe.output.item
  var needed_by = Map<ItemId, ItemId>(), queue: List<ItemId> = [output], next: Size = 0
  while next < queue.size {
    invariant is_search(recipes, recipe, needed_by, queue, next)

    item = queue[next]
    inputs = if item == output { recipe.inputs() } else { recipes.get(item)?.inputs() else [] }
    for at, input in inputs {
      invariant is_search(recipes, recipe, needed_by, queue, next)
      invariant next < queue.size and queue[next] == item
      invariant every seen in inputs[..at] { needed_by.has(seen) }

      if input == output { fail Loop { items: chain_to(item, needed_by) + [output] } }
      if not needed_by.has(input) {
        needed_by[input] = item
        queue.push(input)
      }
    }

    next += 1
  }

  needed_by
}

// Retraces a search, from where it began to this item.
fn chain_to(item: ItemId, needed_by: Map<ItemId, ItemId>) -> List<ItemId> {
  claim result.size >= 1 and result[result.size - 1] == item and not needed_by.has(result[0])
  claim every at in 1..result.size { needed_by.get(result[at]) == result[at - 1] }

  var backward: List<ItemId> = [item]
  while needed_by.get(backward[backward.size - 1]) is some(user) {
    invariant every at in 1..backward.size { needed_by.get(backward[at - 1]) == backward[at] }

    backward.push(user)
  }

  backward.reversed()
}
