// Works out how many batches each step runs, once the order is known. Plan checks the answer.
//
// An amount that's too large to count is held at the largest Int here, and Plan reports it.
import ./book { ItemId, Stack }
import ./step { Amount, Step }
import ./wishes

// What one batch does with an item.
type Role = ingredient(Amount) | tool | by_product(Amount)

type Entry { step: Size, role: Role }

fn Entry.is_use(self) -> Bool { @role is not :by_product(_) }

pub type Ledger {
  pub readonly steps: List<Step>,
  goal: Stack,
  // Each item's entries are in the crafting order.
  entries: Map<ItemId, List<Entry>>,
}

pub fn Ledger.new(take steps: List<Step>, goal: Stack) -> Ledger {
  var entries = Map<ItemId, List<Entry>>()
  for at, step in steps {
    for stack in step.recipe.ingredients {
      entries.get_or_insert(stack.item, []).push(Entry { step: at, role: :ingredient(stack.count) })
    }

    for tool in step.recipe.tools {
      entries.get_or_insert(tool, []).push(Entry { step: at, role: :tool })
    }

    for stack in step.by_products() {
      entries.get_or_insert(stack.item, []).push(Entry { step: at, role: :by_product(stack.count) })
    }
  }

  var ledger = Ledger { steps, goal, entries }
  ledger.count()
  ledger
}

fn Ledger.entries_of(self, item: ItemId) -> [Entry] { @entries.get(item) else [] }

fn Ledger.users(self, item: ItemId) -> List<Int> {
  @entries_of(item).filter(entry => entry.is_use()).map(entry => Int(entry.step))
}

// The steps that give the item as a by-product in time for some use of it.
fn Ledger.givers(self, item: ItemId) -> List<Int> {
  entries = @entries_of(item)
  last_use = if item == @goal.item {
    entries.size
  } else {
    entries.find_last_where(entry => entry.is_use()) else return []
  }

  entries[..last_use].filter(entry => not entry.is_use()).map(entry => Int(entry.step))
}

// A step is counted after those that use what it's picked for, and those that give that as a
// by-product. A giver only comes later if its own batches hang on this step's, in a circle.
fn Ledger.count(edit self) {
  var givers = Map<ItemId, List<Int>>()
  for step in @steps {
    for stack in step.by_products() {
      _ = givers.get_or_insert_by(stack.item, () => @givers(stack.item))
    }
  }

  if givers.is_empty() {  // This only saves time.
    for at in reverse 0..@steps.size { @steps[at].batches = @fewest_batches(at) }
    return
  }

  nodes = @steps.map(step => wishes.Node {
    needs: step.picked_for.flat_map(item => @users(item)),
    wishes: step.picked_for.filter(item => givers.has(item)),
  })

  var counted = Set<Int>()
  for at in wishes.sorted(nodes, givers) {
    for item in nodes[at].wishes {
      for giver in givers[item] {
        if not counted.has(giver) { @steps[giver].uncounted.push(item) }
      }
    }

    @steps[at].batches = @fewest_batches(at)
    _ = counted.add(at)
  }
}

fn Ledger.fewest_batches(self, at: Size) -> Amount {
  var batches: Amount = 0
  for item in @steps[at].picked_for {
    needed = Int(min(@shortfall(item), Int.max_value()))
    batches = max(batches, needed.ceil_div(@steps[at].recipe.batch_size(item)))
  }

  batches
}

// How many of the item have to be made by its pick, or gathered.
fn Ledger.shortfall(self, item: ItemId) -> i128 {
  var needed: i128 = if item == @goal.item { @goal.count } else { 0 }
  for entry in reverse @entries_of(item) {
    step = @steps[entry.step]
    if step.batches == 0 { continue }
    match entry.role {
      :ingredient(count) => needed += count.saturating_mul(step.batches)
      :tool => needed = max(needed, 1)
      :by_product(_) if step.uncounted.has(item) => {}
      :by_product(count) => needed = max(needed - count.saturating_mul(step.batches), 0)
    }
  }

  needed
}
