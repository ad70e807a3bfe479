// What a counted order shows about the cost of its tools. Hindsight and reordering go by this.
import ./book { ItemId }
import ./ledger { Balance, Ledger }
import ./step { Amount }

// The tools that are also ingredients, and of which more are obtained so that some can survive.
pub fn costly_tools(counted: Ledger) -> Set<ItemId> {
  var costly = Set<ItemId>()
  for item in counted.items() {
    if not counted.has_role(item, :ingredient) { continue }
    if counted.shortfall(item) > counted.shortfall(item, ignoring: :tool) { _ = costly.add(item) }
  }

  for at, step in counted.steps {
    if step.batches > counted.fewest_batches(at, ignoring: :tool) { continue }
    for item in step.picked_for { _ = costly.swap_remove(item) }
  }

  costly
}

// The steps that would be short of this tool if one fewer were obtained.
pub fn deciding_users(counted: Ledger, tool: ItemId) -> List<Int> {
  var users = List<Int>()
  for Balance { posting, held } in counted.replay(tool, counted.shortfall(tool)) {
    is_running = counted.steps[posting.step].batches > 0
    if is_running and posting.role is :tool and held == posting.count { users.push(posting.step) }
  }

  users
}

// What it takes to weigh saving one tool against another. Steps are named by their keys.
pub data ToolUse {
  // For each step that uses up a tool.
  batches: Map<ItemId, Amount> = Map(),
  // For each tool and each of its users, how many could survive at no cost. That's how many would
  // be at hand before more are given, if none were obtained just to be tools.
  spare: Map<ItemId, Map<ItemId, Amount>> = Map(),
}

pub fn tool_use(counted: Ledger) -> ToolUse {
  var found = ToolUse {}, made = Map<ItemId, i128>()
  for at, step in counted.steps {
    batches = counted.fewest_batches(at, ignoring: :tool)
    for item in step.picked_for { made[item] = i128(batches) * step.recipe.batch_size(item) }
  }

  for item in counted.items() {
    if not counted.has_role(item, :tool) { continue }
    obtained = made.get(item) else counted.shortfall(item, ignoring: :tool)
    found.spare[item] = spare_by_user(counted, item, obtained)
    for posting in counted.postings_of(item) {
      step = counted.steps[posting.step]
      if posting.role is :ingredient { found.batches[step.key()] = step.batches }
    }
  }

  found
}

fn spare_by_user(counted: Ledger, tool: ItemId, obtained: i128) -> Map<ItemId, Amount> {
  var spare = Map<ItemId, Amount>()
  balances = counted.replay(tool, obtained)
  for run in balances.chunks_by(balance => balance.posting.is_use()) {
    // It's only out of this range if a total is too large to count, which Plan reports.
    left = Int(run[run.size - 1].held.clamp(0, Int.max_value()))
    for Balance { posting, .. } in run {
      if posting.role is :tool { spare[counted.steps[posting.step].key()] = left }
    }
  }

  spare
}
