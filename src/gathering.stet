// An item that's gathered to break one loop may turn out to be craftable once another is broken.
import graph
import ./book { Book, ItemId, RecipeId }

// Returns the items that needn't be gathered, so that none of the rest can be made from the others.
// `gathered` are those that break loops, and where there's a choice the earlier ones stay.
// `needs` leads from each item to the inputs of all the recipes that it could start with.
pub fn needless(book: Book, gathered: [ItemId], needs: graph.Graph) -> List<ItemId> {
  var reach = Reach {
    uses: SideTable.filled(book.items, List<Use>()),
    missing_inputs: SideTable.filled(book.recipes, 0),
    is_reached: SideTable.filled(book.items, false),
  }

  // Everything can be made from what's gathered, so an input from outside a recipe's loop is
  // always at hand.
  loops = SideTable<ItemId, u32> { items: needs.strongly_connected_components().labels }
  var ways_in = List<ItemId>()
  for product: ItemId, item in book.items {
    for recipe in item.made_by {
      inputs = book.recipes[recipe].inputs().filter(input => loops[input] == loops[product])
      for input in inputs { reach.uses[input].push(Use { recipe, product }) }
      reach.missing_inputs[recipe] = inputs.size
      if inputs.is_empty() { ways_in.push(product) }
    }
  }

  to_try = Set.of(gathered)

  // Usually all are needed. That's far quicker to see if items that are used together are adjacent.
  // allow(slow-guard): it looks at each gathered item once.
  adjacent = needs.postorder(gathered.map(item => Int(item)))
    .map(at => ItemId.at(book.items, at))
    .filter(item => to_try.has(item))
  if reach.needed_beside(ways_in, adjacent).size == gathered.size { return [] }

  needed = Set.of(reach.needed_beside(ways_in, gathered))
  gathered.filter(item => not needed.has(item))
}

type Use { recipe: RecipeId, product: ItemId }

// All that can be made from the items that have been added.
type Reach {
  uses: SideTable<ItemId, List<Use>>,
  missing_inputs: SideTable<RecipeId, Int>,
  is_reached: SideTable<ItemId, Bool>,
}

// Each half of `wanted` is tried beside the other. That way thousands of items share the work of
// finding what all the others can make.
fn Reach.needed_beside(edit self, others: [ItemId], wanted: [ItemId]) -> List<ItemId> {
  added = @add(others)
  var needed = wanted.filter(item => not @is_reached[item])
  if needed.size > 1 {
    half = needed.size / 2
    later = @needed_beside(needed[..half], needed[half..])
    needed = @needed_beside(later, needed[..half]) + later
  }

  @take_back(added)
  needed
}

// Returns all the items that these bring into reach.
fn Reach.add(edit self, take pending: List<ItemId>) -> List<ItemId> {
  var added = List<ItemId>()
  while pending.pop() is some(item) {
    if replace(edit @is_reached[item], true) { continue }
    added.push(item)
    for use in @uses[item] {
      @missing_inputs[use.recipe] -= 1
      if @missing_inputs[use.recipe] == 0 { pending.push(use.product) }
    }
  }

  added
}

fn Reach.take_back(edit self, added: [ItemId]) {
  for item in added {
    @is_reached[item] = false
    for use in @uses[item] { @missing_inputs[use.recipe] += 1 }
  }
}
