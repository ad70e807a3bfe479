// Finds the starting picks that have to be made again, because they rest on an item that was
// gathered to break a loop, and that the other gathered items can make.
import graph
import ./book { Book, ItemId, RecipeId }
import ./draft { Draft }

// Returns the items that needn't be gathered, and all whose picks depend on them. Where there's a
// choice, those that are earlier in `craftable` stay gathered.
pub fn items_to_pick_again(book: Book, draft: Draft, craftable: [ItemId]) -> List<ItemId> {
  gathered = craftable.filter(item => draft.is_gathered(item))
  if gathered.is_empty() { return [] }

  stale = graph.reachable(needless(book, gathered), item => {
    users = book.items[item].used_in.filter(recipe => draft.is_picked(book, recipe))
    users.map(recipe => book.output(recipe))
  })

  stale.keys()
}

// Once these are taken out, none of the gathered items can be made from the others.
fn needless(book: Book, gathered: [ItemId]) -> List<ItemId> {
  needs = book.needs_by(item => if item.is_marked_raw { [] } else { item.made_by })
  var reach = Reach {
    uses: SideTable.filled(book.items, List<Use>()),
    missing_inputs: SideTable.filled(book.recipes, 0),
    is_reached: SideTable.filled(book.items, false),
  }

  // Everything can be made from what's gathered, so an input from outside a recipe's loop is
  // always at hand.
  loops = SideTable<ItemId, u32> { items: needs.strongly_connected_components().labels }
  var ways_in = List<ItemId>()
  for product: ItemId, item in book.items {
    for recipe in item.made_by {
      inputs = book.recipes[recipe].inputs().filter(input => loops[input] == loops[product])
      for input in inputs { reach.uses[input].push(Use { recipe, product }) }
      reach.missing_inputs[recipe] = inputs.size
      if inputs.is_empty() { ways_in.push(product) }
    }
  }

  to_try = Set.of(gathered)

  // Usually all are needed. That's far quicker to see if items that are used together are adjacent.
  // allow(slow-guard): it looks at each gathered item once.
  adjacent = needs.postorder(gathered.map(item => Int(item)))
    .map(at => ItemId.at(book.items, at))
    .filter(item => to_try.has(item))
  if reach.needed_beside(ways_in, adjacent).size == gathered.size { return [] }

  needed = Set.of(reach.needed_beside(ways_in, gathered))
  gathered.filter(item => not needed.has(item))
}

type Use { recipe: RecipeId, product: ItemId }

// All that can be made from the items that have been added.
type Reach {
  uses: SideTable<ItemId, List<Use>>,
  missing_inputs: SideTable<RecipeId, Int>,
  is_reached: SideTable<ItemId, Bool>,
}

// Each half of `wanted` is tried beside the other. That way thousands of items share the work of
// finding what all the others can make.
fn Reach.needed_beside(edit self, others: [ItemId], wanted: [ItemId]) -> List<ItemId> {
  added = @add(others)
  var needed = wanted.filter(item => not @is_reached[item])
  if needed.size > 1 {
    half = needed.size / 2
    later = @needed_beside(needed[..half], needed[half..])
    needed = @needed_beside(later, needed[..half]) + later
  }

  @take_back(added)
  needed
}

// Returns all the items that these bring into reach.
fn Reach.add(edit self, take pending: List<ItemId>) -> List<ItemId> {
  var added = List<ItemId>()
  while pending.pop() is some(item) {
    if replace(edit @is_reached[item], true) { continue }
    added.push(item)
    for use in @uses[item] {
      @missing_inputs[use.recipe] -= 1
      if @missing_inputs[use.recipe] == 0 { pending.push(use.product) }
    }
  }

  added
}

fn Reach.take_back(edit self, added: [ItemId]) {
  for item in added {
    @is_reached[item] = false
    for use in @uses[item] { @missing_inputs[use.recipe] += 1 }
  }
}
