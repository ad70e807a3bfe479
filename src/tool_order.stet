// A furnace that goes into a machine can do all the smelting first, which saves making a second.
// So a tool is saved if some step that uses it up comes after all those that work with it.
import graph
import ./book { ItemId, Stack }
import ./by_product_order { Waits }
import ./step { Step }

// Returns pairs of a step and another that it should wait for. Steps are positions in `steps`,
// and `earlier` has the pairs that have to hold anyway. The tools are taken in turn, and one is
// only given up if no order saves it along with those that are saved already. The `costly` ones go
// first.
pub fn waits(steps: [Step], goal: Stack, earlier: Waits, costly: Set<ItemId>) -> List<(Int, Int)> {
  var tools = tool_roles(steps, earlier)
  if tools.all((_, shifts) => shifts.all((_, roles) => roles.consumers.is_empty())) { return [] }

  var schedule = Schedule { waits_for: List.filled(earlier.node_count, List<Int>()) }
  for (node, other) in earlier.pairs { schedule.waits_for[node].push(other) }
  items = downward(steps, tools.keys())
  for item in items {
    if costly.has(item) and tools.swap_remove(item) is some(shifts) {
      _ = schedule.save_each(shifts)
    }
  }

  schedule.save_tools(steps, goal, items, tools)
  if schedule.consumers.is_empty() { return [] }

  nodes = List.filled_by(schedule.waits_for.size, node => node)
  last = schedule.last_consumers(nodes) else panic("a tool is only kept if there's an order")
  last.entry_list().flat_map(tool => schedule.waits_for[tool.key].map(user => (tool.value, user)))
}

// The steps that need an item as a tool, and those that only use it up. A step that does both
// still needs one to survive, so it's just a user.
type Roles { users: List<Int> = [], consumers: List<Int> = [] }

// A tool that comes back as a by-product has to be saved each time, so its steps are grouped by the
// by-products that they wait for.
type Shifts = Map<Int?, Roles>

fn tool_roles(steps: [Step], earlier: Waits) -> Map<ItemId, Shifts> {
  var tools = Map<ItemId, Shifts>()
  for at, step in steps {
    for tool in step.recipe.tools {
      edit shifts = tools.get_or_insert(tool.item, Map())
      shifts.get_or_insert(earlier.given.get((at, tool.item)), Roles {}).users.push(at)
    }
  }

  for at, step in steps {
    for stack in step.recipe.ingredients {
      if step.recipe.tools.any(tool => tool.item == stack.item) { continue }
      edit shifts = tools.get(stack.item) else continue
      shifts.get_or_insert(earlier.given.get((at, stack.item)), Roles {}).consumers.push(at)
    }
  }

  tools
}

// After the given nodes there's one for each saved tool, which stands for the end of its work.
// That waits for the tool's users. It's listed under all its consumers, but only one has to wait
// for it. Which one is left open until the end, since choosing early could shut out another tool.
type Schedule { waits_for: List<List<Int>>, consumers: Map<Int, List<Int>> = Map() }

type Maker { step: Int, batch_size: Int }

// A tool whose last batch leaves one to spare costs nothing to replace, so it has the last turn.
// Whether it does depends on the batches above it, so those are counted on the way down. If that
// overflows, the plan's own count will too, and no order is shown. With several products it's only
// an estimate, and a tool that it misjudges comes back as a costly one.
fn Schedule.save_tools(
  edit self,
  steps: [Step],
  goal: Stack,
  items: [ItemId],
  tools: Map<ItemId, Shifts>,
) {
  var makers = Map<ItemId, Maker>()
  for at, step in steps {
    for item in step.picked_for {
      makers[item] = Maker { step: at, batch_size: step.recipe.batch_size(item) }
    }
  }

  var used_up = Map.of_pairs([(goal.item, Int(goal.count))]), with_spare = List<Shifts>()
  for item in items {
    batch_size = makers.get(item)?.batch_size else 1
    var needed = used_up.get(item) else 0
    if tools.get(item) is some(shifts) {
      if needed % batch_size != 0 {
        with_spare.push(shifts)
      } else if not @save_each(shifts) {
        needed = needed.checked_add(1) else return
      }
    }

    maker = makers.get(item) else continue
    for stack in steps[maker.step].recipe.ingredients {
      taken = needed.ceil_div(batch_size).checked_mul(stack.count) else return
      edit total = used_up.get_or_insert(stack.item, 0)
      total = total.checked_add(taken) else return
    }
  }

  for shifts in with_spare { _ = @save_each(shifts) }
}

// Lists the tools in the order given, except that an item comes after all that it goes into.
fn downward(steps: [Step], tools: [ItemId]) -> List<ItemId> {
  var goes_into = List<(ItemId, ItemId)>()
  for step in steps {
    for item in step.picked_for {
      for stack in step.recipe.ingredients { goes_into.push((stack.item, item)) }
    }
  }

  :sorted(items) = graph.dependency_order(tools, goes_into) else panic("no item goes into itself")
  items
}

// Returns whether the tool is saved every time.
fn Schedule.save_each(edit self, shifts: Shifts) -> Bool {
  var is_saved = true
  for _, roles in shifts {
    if not @save_if_possible(roles) { is_saved = false }
  }

  is_saved
}

// Returns whether the tool is saved.
fn Schedule.save_if_possible(edit self, roles: Roles) -> Bool {
  if roles.consumers.is_empty() { return false }
  earlier = graph.reachable(roles.users, node => @waits_for[node])
  tool = @waits_for.size
  @waits_for.push(roles.users)
  @consumers[tool] = roles.consumers
  for consumer in roles.consumers { @waits_for[consumer].push(tool) }

  // Only what might come before a user can be in the way, so the other nodes needn't be tried.
  if roles.consumers.any(consumer => not earlier.has(consumer)) { return true }
  if @last_consumers(earlier.keys() + [tool]) is not none { return true }

  _ = @waits_for.pop()
  _ = @consumers.swap_remove(tool)
  for consumer in roles.consumers { _ = @waits_for[consumer].pop() }
  false
}

// Returns the consumer that waits for each tool, or none if these nodes can't be put in order.
// They have to include all that they wait for, and any other nodes are taken to come after them.
//
// It places the nodes from last to first. Placing one never holds up another, so if it gets stuck
// there's no order at all.
fn Schedule.last_consumers(self, nodes: [Int]) -> Map<Int, Int>? {
  var held_by = Map.of(nodes, node => (node, 0))
  for node in nodes {
    for earlier in @waits_for[node] { held_by[earlier] += 1 }
  }

  for node in nodes {
    consumers = @consumers.get(node) else continue
    held_by[node] = if held_by[node] == consumers.size { 1 } else { 0 }
  }

  var placed = nodes.filter(node => held_by[node] == 0), next = 0, last = Map<Int, Int>()
  while placed.get(next) is some(node) {
    next += 1
    for earlier in @waits_for[node] {
      held_by[earlier] -= 1
      if held_by[earlier] != 0 { continue }
      placed.push(earlier)
      if @consumers.has(earlier) { last[earlier] = node }
    }
  }

  if placed.size == nodes.size { last } else { none }
}
