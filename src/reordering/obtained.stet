// What orders are compared by.
part of reordering

// How many of an item are obtained in any way, and how many of those no step gives.
type Obtained { in_all: i128, gathered: i128 }

fn Obtained.exceeds(self, other: Obtained) -> Bool {
  @in_all > other.in_all or @gathered > other.gathered
}

// Covers each item that a step has as an ingredient or a tool.
fn obtained_in(counted: Ledger) -> Map<ItemId, Obtained> {
  crafted = Set.of(counted.steps.flat_map(step => step.picked_for))
  var found = Map<ItemId, Obtained>()
  for item in counted.items() {
    if not counted.postings_of(item).any(posting => posting.is_use()) { continue }
    gathered = if crafted.has(item) { 0 } else { counted.shortfall(item) }
    found[item] = Obtained { in_all: gathered, gathered }
  }

  for step in counted.steps {
    for stack in step.recipe.products {
      edit obtained = found.get(stack.item) else continue
      obtained.in_all += stack.count.saturating_mul(step.batches)
    }
  }

  found
}
