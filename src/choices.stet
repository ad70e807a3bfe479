// Which recipe makes each item. An item that has none is gathered as a raw material.
part proofs/choices

import ./book { ItemId, Recipe }

pub type Choices { pub readonly recipes: Map<ItemId, Recipe> = Map() }
  claim every item, recipe in @recipes { recipe.gives(item) }
  // No item depends on itself, as an ingredient or as a tool, however long the chain.
  claim every items: [ItemId] { not is_loop(@recipes, items) }

// A recipe, and the one of its products that it's chosen for.
pub data Pick { item: ItemId, recipe: Recipe }

// Each of these items needs the next, and the last is the first again.
pub data Loop { items: List<ItemId> }

spec fn needs(recipes: Map<ItemId, Recipe>, item: ItemId, input: ItemId) -> Bool {
  recipes.get(item) is some(recipe) and recipe.needs(input)
}

spec fn is_loop(recipes: Map<ItemId, Recipe>, items: [ItemId]) -> Bool {
  items.size >= 2
    and items[0] == items[items.size - 1]
    and every at in 1..items.size { needs(recipes, items[at - 1], items[at]) }
}

// What `needs` would say once the pick was made.
spec fn would_need(recipes: Map<ItemId, Recipe>, pick: Pick, item: ItemId, input: ItemId) -> Bool {
  if item == pick.item { pick.recipe.needs(input) } else { needs(recipes, item, input) }
}

pub spec fn would_loop(recipes: Map<ItemId, Recipe>, pick: Pick, items: [ItemId]) -> Bool {
  items.size >= 2
    and items[0] == pick.item
    and items[items.size - 1] == pick.item
    and every at in 1..items.size { would_need(recipes, pick, items[at - 1], items[at]) }
}

pub fn Choices.new() -> Choices { Choices {} }

// Sets the item's recipe, unless the item would then depend on itself.
pub fn Choices.choose(edit self, pick: Pick) {
  require pick.recipe.gives(pick.item)
  claim if succeeds { @recipes.get(pick.item) == pick.recipe }
  claim every other: ItemId {
    other == pick.item or @recipes.get(other) == (old @recipes).get(other)
  }

  claim if fails Loop { items } {
    identical(self, old self) and would_loop(@recipes, pick, items)
  }

  _below = dependencies(@recipes, pick)
  @recipes[pick.item] = pick.recipe
  prove every items: [ItemId] { not is_loop(@recipes, items) } by {
    no_new_loop(old @recipes, @recipes, pick, _below, items)
  }
}

pub fn Choices.gather(edit self, item: ItemId) {
  claim not @recipes.has(item)
  claim every other: ItemId {
    other == item or @recipes.get(other) == (old @recipes).get(other)
  }

  _ = @recipes.swap_remove(item)
}

// Returns everything that the recipe depends on, each with the item that led to it. Fails if the
// pick's own item is among them. The search is breadth first, so that it finds a shortest loop.
fn dependencies(recipes: Map<ItemId, Recipe>, pick: Pick) -> Map<ItemId, ItemId> {
  claim if succeeds { is_complete(recipes, pick, result) }
  claim if fails Loop { items } { would_loop(recipes, pick, items) }

  output = pick.item
  var needed_by = Map<ItemId, ItemId>(), queue: List<ItemId> = [output], next: Size = 0
  while next < queue.size {
    invariant is_search(recipes, pick, needed_by, queue, next)

    item = queue[next]
    inputs = if item == output { pick.recipe.inputs() } else { recipes.get(item)?.inputs() else [] }
    for at, input in inputs {
      invariant is_search(recipes, pick, needed_by, queue, next)
      invariant next < queue.size and queue[next] == item
      invariant every seen in inputs[..at] { needed_by.has(seen) }

      if input == output { fail Loop { items: chain_to(item, needed_by) + [output] } }
      if not needed_by.has(input) {
        needed_by[input] = item
        queue.push(input)
      }
    }

    next += 1
  }

  needed_by
}

// Retraces a search, from where it began to this item.
fn chain_to(item: ItemId, needed_by: Map<ItemId, ItemId>) -> List<ItemId> {
  claim result.size >= 1 and result[result.size - 1] == item and not needed_by.has(result[0])
  claim every at in 1..result.size { needed_by.get(result[at]) == result[at - 1] }

  var backward: List<ItemId> = [item]
  while needed_by.get(backward[backward.size - 1]) is some(user) {
    invariant every at in 1..backward.size { needed_by.get(backward[at - 1]) == backward[at] }

    backward.push(user)
  }

  backward.reversed()
}
