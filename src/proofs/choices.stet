// Why a search that doesn't meet the pick's own item shows that there's no loop.
part of choices

// A search has visited the first `visited` items of its queue.
spec fn is_search(
  recipes: Map<ItemId, Recipe>,
  pick: Pick,
  needed_by: Map<ItemId, ItemId>,
  queue: [ItemId],
  visited: Int,
) -> Bool {
  output = pick.item
  0 <= visited <= queue.size
    and queue.size >= 1
    and queue[0] == output
    and not needed_by.has(output)
    and every item in queue { item == output or needed_by.has(item) }
    and every input, user in needed_by {
      queue.has(input)
        and would_need(recipes, pick, user, input)
        and (user == output or needed_by.has(user))
    }
    and every at in 0..visited { has_inputs_of(recipes, pick, needed_by, queue[at]) }
}

spec fn has_inputs_of(
  recipes: Map<ItemId, Recipe>,
  pick: Pick,
  found: Map<ItemId, ItemId>,
  item: ItemId,
) -> Bool {
  every input: ItemId {
    if would_need(recipes, pick, item, input) { found.has(input) }
  }
}

// The recipe leads only to items that were found, and so does each of those.
spec fn is_complete(recipes: Map<ItemId, Recipe>, pick: Pick, found: Map<ItemId, ItemId>) -> Bool {
  not found.has(pick.item)
    and has_inputs_of(recipes, pick, found, pick.item)
    and every item, _ in found { has_inputs_of(recipes, pick, found, item) }
}

// A loop that avoids the output was there before. One that passes through it goes on among the
// items that were found, and so can never get back.
proof fn no_new_loop(
  before: Map<ItemId, Recipe>,
  after: Map<ItemId, Recipe>,
  pick: Pick,
  found: Map<ItemId, ItemId>,
  items: [ItemId],
) {
  require is_complete(before, pick, found), not is_loop(before, items)
  require every item: ItemId {
    every input: ItemId {
      needs(after, item, input) == would_need(before, pick, item, input)
    }
  }

  claim not is_loop(after, items)

  if is_loop(after, items) and items.find(pick.item) is some(at) {
    stays_among(found, items, at + 1, items.size - 1)
    stays_among(found, items, 0, at)
  }
}

proof fn stays_among(found: Map<ItemId, ItemId>, items: [ItemId], from: Int, to: Int) {
  require 0 <= from <= to < items.size, found.has(items[from])
  require every at in 1..items.size {
    if found.has(items[at - 1]) { found.has(items[at]) }
  }

  claim found.has(items[to])

  if from < to { stays_among(found, items, from, to - 1) }
}
