// A furnace that goes into a machine can do all the smelting first, which saves making a second.
// So a tool is saved if it's used up after the steps that work with it. A step may work with
// several, and those that no later step uses up are the survivors.
part tool_order/placing

import graph
import ./book { ItemId, Stack }
import ./by_product_order { Waits }
import ./step { Amount, Step }

// Returns pairs of a step and another that it should wait for. Steps are positions in `steps`,
// and `earlier` has the pairs that have to hold anyway. The tools are taken in turn, and one is
// only given up if no order saves it along with those that are saved already. The `costly` ones go
// first.
pub fn waits(steps: [Step], goal: Stack, earlier: Waits, costly: Set<ItemId>) -> List<(Int, Int)> {
  var tools = tool_roles(steps, earlier)
  if tools.all((_, shifts) => shifts.all((_, roles) => roles.consumers.is_empty())) { return [] }

  var schedule = Schedule {
    waits_for: List.filled(earlier.node_count, List<Int>()),
    batches: List.filled(steps.size, Amount(1)),
  }

  for (node, other) in earlier.pairs { schedule.waits_for[node].push(other) }
  items = downward(steps, tools.keys())
  for item in items {
    if costly.has(item) and tools.swap_remove(item) is some(shifts) {
      _ = schedule.save_each(shifts, batch_size: 1, _ => 0)
    }
  }

  schedule.save_tools(steps, goal, items, tools)
  if schedule.saved.is_empty() { return [] }

  var placing = Placing.new(schedule, List.filled_by(schedule.waits_for.size, node => node))
  placing.advance(schedule)
  if placing.held_by.any((_, count) => count > 0) {
    panic("a tool is only kept if there's an order")
  }

  placing.pairs
}

// How many of an item a step's recipe lists.
type Use { step: Int, count: Amount }

// The steps that need an item as a tool, from the smallest count, and those that use it up. A step
// that does both is only a consumer too if another needs more of the tool than it does.
type Roles { users: List<Use> = [], consumers: List<Use> = [] }

fn Roles.most_needed(self) -> Amount { @users.last()?.count else 0 }

// A tool that comes back as a by-product has to be saved each time, so its steps are grouped by the
// by-products that they wait for.
type Shifts = Map<Int?, Roles>

fn tool_roles(steps: [Step], earlier: Waits) -> Map<ItemId, Shifts> {
  var tools = Map<ItemId, Shifts>()
  for at, step in steps {
    for tool in step.recipe.tools {
      edit shifts = tools.get_or_insert(tool.item, Map())
      edit roles = shifts.get_or_insert(earlier.given.get((at, tool.item)), Roles {})
      roles.users.push(Use { step: at, count: tool.count })
    }
  }

  for _, edit shifts in tools {
    for _, edit roles in shifts { roles.users.sort_by(user => user.count) }
  }

  for at, step in steps {
    for stack in step.recipe.ingredients {
      edit shifts = tools.get(stack.item) else continue
      edit roles = shifts.get_or_insert(earlier.given.get((at, stack.item)), Roles {})
      as_tool = step.recipe.tools.first_where(tool => tool.item == stack.item)
      if as_tool is some(tool) and tool.count == roles.most_needed() { continue }
      roles.consumers.push(Use { step: at, count: stack.count })
    }
  }

  tools
}

// After the given nodes there's one for each saved tool, which stands for its work. That waits for
// the tool's users. It's listed under all its consumers, but only enough of them have to wait for
// each user. Which ones is left open until the end, since choosing early could shut out another
// tool.
type Schedule {
  waits_for: List<List<Int>>,
  // For each step, as far as they're known.
  batches: List<Amount>,
  saved: Map<Int, Saved> = Map(),
  // The tools that are allowed some survivors since those cost nothing. They get a last turn.
  with_spare: List<Roles> = [],
}

// `used_up` has the amount for each consumer, and `total` is their sum.
type Saved { users: List<Use>, used_up: Map<Int, Amount>, total: i128, survivors: i128 = 0 }

type Maker { step: Int, batch_size: Int }

// How many of a tool are used up, and how many its last batch leaves to spare, depend on the
// batches above it, so those are counted on the way down. If that overflows, the plan's own count
// will too, and no order is shown. With several products it's only an estimate, and a tool that it
// misjudges comes back as a costly one.
fn Schedule.save_tools(
  edit self,
  steps: [Step],
  goal: Stack,
  items: [ItemId],
  tools: Map<ItemId, Shifts>,
) {
  var makers = Map<ItemId, Maker>()
  for at, step in steps {
    for item in step.picked_for {
      makers[item] = Maker { step: at, batch_size: step.recipe.batch_size(item) }
    }
  }

  var used_up = Map.of_pairs([(goal.item, Int(goal.count))])
  for item in items {
    batch_size = makers.get(item)?.batch_size else 1
    var needed = used_up.get(item) else 0
    if tools.get(item) is some(shifts) {
      survivors = @save_each(shifts, batch_size, _ => (-needed).floor_mod(batch_size))
      needed = needed.checked_add(survivors) else return
    }

    maker = makers.get(item) else continue
    batches = needed.ceil_div(batch_size)
    @batches[maker.step] = max(@batches[maker.step], batches)
    for stack in steps[maker.step].recipe.ingredients {
      taken = batches.checked_mul(stack.count) else return
      edit total = used_up.get_or_insert(stack.item, 0)
      total = total.checked_add(taken) else return
    }
  }

  for roles in replace(edit @with_spare, []) { _ = @save(roles) }
}

// Lists the tools in the order given, except that an item comes after all that it goes into.
fn downward(steps: [Step], tools: [ItemId]) -> List<ItemId> {
  var goes_into = List<(ItemId, ItemId)>()
  for step in steps {
    for item in step.picked_for {
      for stack in step.recipe.ingredients { goes_into.push((stack.item, item)) }
    }
  }

  :sorted(items) = graph.dependency_order(tools, goes_into) else panic("no item goes into itself")
  items
}

// Saves enough of a tool that it takes the fewest batches, since saving more could cost another
// tool. `spare` says how many can survive a shift for nothing. Returns the most that have to
// survive any shift where that isn't plenty.
fn Schedule.save_each(edit self, shifts: Shifts, batch_size: Int, spare: fn(Roles) -> Int) -> Int {
  var most = 0, extra_batches = 0, kept = List<(Int, Int?)>()
  for shift, roles in shifts {
    if spare(roles) >= roles.most_needed() {
      @with_spare.push(roles)
      continue
    }

    tool = @waits_for.size
    survivors = @save(roles)
    if @saved.has(tool) { kept.push((tool, shift)) }
    most = max(most, survivors)
    extra_batches = max(extra_batches, (survivors - spare(roles)).ceil_div(batch_size))
  }

  // A tool with no count stays saved in each shift where it can be, so that its bills don't change.
  if shifts.all((_, roles) => roles.most_needed() <= 1) { return most }

  for (tool, shift) in kept {
    allowed = i128(extra_batches) * batch_size + spare(shifts[shift])
    if allowed > @saved[tool].survivors { @with_spare.push(shifts[shift]) }
    @saved[tool].survivors = allowed
  }

  most
}

// Saves as many as any order can, and returns how many survive.
fn Schedule.save(edit self, roles: Roles) -> Int {
  if roles.consumers.is_empty() or roles.users.is_empty() { return roles.most_needed() }

  // No count is above the largest Int, so using up more than that would save no more.
  var saved = Saved { users: roles.users, used_up: Map(), total: 0 }
  tool = @waits_for.size
  for consumer in roles.consumers {
    amount = consumer.count.saturating_mul(@batches[consumer.step])
    saved.used_up[consumer.step] = amount
    saved.total += amount
    @waits_for[consumer.step].push(tool)
  }

  @waits_for.push(roles.users.map(user => user.step))
  @saved[tool] = saved
  survivors = @fewest_survivors(tool)
  @saved[tool].survivors = survivors
  if survivors == roles.most_needed() {
    _ = @waits_for.pop()
    _ = @saved.swap_remove(tool)
    for consumer in roles.consumers { _ = @waits_for[consumer.step].pop() }
  }

  survivors
}

fn Schedule.fewest_survivors(self, tool: Int) -> Int {
  // Only what might come before a user can be in the way, so the other nodes needn't be tried.
  earlier = graph.reachable([tool], node => @waits_for[node])
  saved = @saved[tool]
  var used_later: i128 = 0
  for consumer, amount in saved.used_up {
    if not earlier.has(consumer) { used_later += amount }
  }

  if saved.users.all(user => user.count <= used_later) { return 0 }

  var placing = Placing.new(self, earlier.keys()), survivors = 0
  for user in saved.users {
    placing.advance(self)
    missing = Int(max(user.count - placing.stocks[tool].at_hand, 0))
    placing.supply(tool, missing)
    survivors += missing
  }

  survivors
}
