// Works out how many batches each step runs, once the order is known. Plan checks the answer.
//
// An amount that's too large to count is held at the largest Int here, and Plan reports it.
import ./book { ItemId, Stack }
import ./step { Amount, Step }

// What one batch does with an item.
type Role = ingredient(Amount) | tool

type Entry { step: Size, role: Role }

pub type Ledger {
  pub readonly steps: List<Step>,
  goal: Stack,
  // Each item's entries are in the crafting order.
  entries: Map<ItemId, List<Entry>>,
}

pub fn Ledger.new(take steps: List<Step>, goal: Stack) -> Ledger {
  var entries = Map<ItemId, List<Entry>>()
  for at, step in steps {
    for stack in step.recipe.ingredients {
      entries.get_or_insert(stack.item, []).push(Entry { step: at, role: :ingredient(stack.count) })
    }

    for tool in step.recipe.tools {
      entries.get_or_insert(tool, []).push(Entry { step: at, role: :tool })
    }
  }

  var ledger = Ledger { steps, goal, entries }
  for at in reverse 0..ledger.steps.size { ledger.steps[at].batches = ledger.fewest_batches(at) }
  ledger
}

fn Ledger.entries_of(self, item: ItemId) -> [Entry] { @entries.get(item) else [] }

fn Ledger.fewest_batches(self, at: Size) -> Amount {
  var batches: Amount = 0
  for item in @steps[at].picked_for {
    needed = Int(min(@shortfall(item), Int.max_value()))
    batches = max(batches, needed.ceil_div(@steps[at].recipe.batch_size(item)))
  }

  batches
}

// How many of the item have to be made by its pick, or gathered.
fn Ledger.shortfall(self, item: ItemId) -> i128 {
  var needed: i128 = if item == @goal.item { @goal.count } else { 0 }
  for entry in reverse @entries_of(item) {
    batches = @steps[entry.step].batches
    match entry.role {
      :ingredient(count) => needed += count.saturating_mul(batches)
      :tool => needed = max(needed, 1)
    }
  }

  needed
}
