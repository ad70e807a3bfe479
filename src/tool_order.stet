// A furnace that goes into a machine can do all the smelting first, which saves making a second.
// So a tool is saved if it's used up after the steps that work with it. A step may work with
// several, and those that no later step uses up are the survivors.
part tool_order/placing

import graph
import ./book { ItemId, Stack }
import ./by_product_order { Waits }
import ./hindsight { Hindsight }
import ./step { Amount, Step }
import ./weighing { Weighing }

// Returns pairs of a step and another that it should wait for. Steps are positions in `steps`,
// and `earlier` has the pairs that have to hold anyway. The tools each have a turn, and one is
// only given up if no order saves it along with those that are saved already.
pub fn waits(steps: [Step], goal: Stack, earlier: Waits, learned: Hindsight) -> List<(Int, Int)> {
  var tools = tool_roles(steps, earlier)
  if tools.all((_, shifts) => shifts.all((_, roles) => roles.consumers.is_empty())) { return [] }

  var constraints = Constraints {
    waits_for: earlier.by_node(),
    batches: steps.map(step => max(learned.tool_use.batches.get(step.key()) else 1, 1)),
    makers: makers(steps),
    weighing: Weighing.for_steps(steps),
  }

  wanted = tools.keys()
    .flat_map(tool => constraints.weighing.turn_of(tool, constraints.made_with(steps, tool)))
  items = downward(steps, wanted)
  constraints.save_learned_tools(steps, items, edit tools, learned)
  constraints.save_the_rest_by_estimate(steps, goal, items, tools)
  if constraints.saved.is_empty() { return [] }

  var placing = Placing.new(constraints, List.filled_by(constraints.waits_for.size, node => node))
  placing.advance(constraints)
  if placing.held_by.any((_, count) => count > 0) {
    panic("a tool is only kept if there's an order")
  }

  placing.pairs
}

// How many of an item a step's recipe lists.
type Demand { step: Int, count: Amount }

// The steps that need an item as a tool, from the smallest count, and those that use it up. A step
// that does both is only a consumer too if another needs more of the tool than it does.
type Roles { users: List<Demand> = [], consumers: List<Demand> = [] }

fn Roles.most_needed(self) -> Amount { @users.last()?.count else 0 }

// A tool that comes back as a by-product has to be saved each time, so its steps are grouped by the
// by-products that they wait for.
type Shifts = Map<Int?, Roles>

// `spare` is how many can survive the shift at no cost. Any more take whole batches.
type Shift { roles: Roles, spare: Int = 0, batch_size: Int = 1 }

fn tool_roles(steps: [Step], earlier: Waits) -> Map<ItemId, Shifts> {
  var tools = Map<ItemId, Shifts>()
  for at, step in steps {
    for tool in step.recipe.tools {
      edit shifts = tools.get_or_insert(tool.item, Map())
      edit roles = shifts.get_or_insert(earlier.given.get((at, tool.item)), Roles {})
      roles.users.push(Demand { step: at, count: tool.count })
    }
  }

  for _, edit shifts in tools {
    for _, edit roles in shifts { roles.users.sort_by(user => user.count) }
  }

  for at, step in steps {
    for stack in step.recipe.ingredients {
      edit shifts = tools.get(stack.item) else continue
      edit roles = shifts.get_or_insert(earlier.given.get((at, stack.item)), Roles {})
      as_tool = step.recipe.tools.first_where(tool => tool.item == stack.item)
      if as_tool is some(tool) and tool.count == roles.most_needed() { continue }
      roles.consumers.push(Demand { step: at, count: stack.count })
    }
  }

  tools
}

// After the given nodes there's one for each saved tool, which stands for its work. That waits for
// the tool's users. It's listed under all its consumers, but only enough of them have to wait for
// each user. Which ones is left open until the end, since choosing early could shut out another
// tool.
type Constraints {
  waits_for: List<List<Int>>,
  // For each step, as far as they're known.
  batches: List<Amount>,
  makers: Map<ItemId, Maker>,
  // Unlike the hindsight's, this goes by just the steps that haven't been dropped.
  weighing: Weighing,
  saved: List<Saved> = [],
  // The tools that are allowed some survivors since those cost nothing. They get a last turn.
  with_spare: List<Roles> = [],
}

// `used_up` has the amount for each consumer. `total` is their sum, and the survivors.
type Saved { users: List<Demand>, batch_size: Int, used_up: Map<Int, Amount>, total: i128 }

fn Constraints.first_tool(self) -> Int { @waits_for.size - @saved.size }

fn Constraints.is_tool(self, node: Int) -> Bool { node >= @first_tool() }

fn Constraints.tool_at(self, node: Int) -> read Saved { @saved[node - @first_tool()] }

type Maker { step: Int, batch_size: Int }

fn makers(steps: [Step]) -> Map<ItemId, Maker> {
  var found = Map<ItemId, Maker>()
  for at, step in steps {
    for item in step.picked_for {
      found[item] = Maker { step: at, batch_size: step.recipe.batch_size(item) }
    }
  }

  found
}

// An item that's gathered comes one at a time.
fn Constraints.batch_size(self, item: ItemId) -> Int { @makers.get(item)?.batch_size else 1 }

// The item, and any others that its step is picked for.
fn Constraints.made_with(self, steps: [Step], item: ItemId) -> List<ItemId> {
  steps[@makers.get(item)?.step else return [item]].picked_for
}

// Saves the tools that an earlier count has shown something about, and takes them out of `tools`.
// Items that share a turn wait for the last of them to be reached.
fn Constraints.save_learned_tools(
  edit self,
  steps: [Step],
  items: [ItemId],
  edit tools: Map<ItemId, Shifts>,
  learned: Hindsight,
) {
  if learned.is_blank() { return }  // This only saves time.

  var reached = Set<ItemId>()
  for item in items {
    _ = reached.add(item)
    together = learned.weighing.turn_of(item, @made_with(steps, item))
    if not together.all(product => reached.has(product)) { continue }

    var found = List<Shift>()
    for tool in together {
      spares = learned.tool_use.spare.get(tool) else continue
      shifts = tools.swap_remove(tool) else continue
      for _, roles in shifts {
        // A user may not be listed, as when its step has only just come back.
        spare = roles.users.filter_map(user => spares.get(steps[user.step].key())).min() else 0
        found.push(Shift { roles, spare, batch_size: @batch_size(tool) })
      }
    }

    if not found.is_empty() { _ = @take_turn(found) }
  }
}

// How many of a tool are used up, and how many its last batch leaves to spare, depend on the
// batches above it, so those are counted on the way down. If that overflows, the plan's own count
// will too, and no order is shown. With several products it's only an estimate, and a tool that it
// misjudges comes back as a costly one.
fn Constraints.save_the_rest_by_estimate(
  edit self,
  steps: [Step],
  goal: Stack,
  items: [ItemId],
  tools: Map<ItemId, Shifts>,
) {
  var used_up = Map.of_pairs([(goal.item, Int(goal.count))])
  for item in items {
    batch_size = @batch_size(item)
    needed = used_up.get(item) else 0
    var batches = needed.ceil_div(batch_size)
    if tools.get(item) is some(shifts) {
      spare = (-needed).floor_mod(batch_size)
      more = @take_turn(shifts.map((_, roles) => Shift { roles, spare, batch_size }))
      if more > Int.max_value() - needed { return }
      batches += more
    }

    maker = @makers.get(item) else continue
    @batches[maker.step] = max(@batches[maker.step], batches)
    for stack in steps[maker.step].recipe.ingredients {
      taken = batches.checked_mul(stack.count) else return
      edit total = used_up.get_or_insert(stack.item, 0)
      total = total.checked_add(taken) else return
    }
  }

  for roles in replace(edit @with_spare, []) { _ = @keep_cheapest_orders([Shift { roles }]) }
}

// Lists the tools in the order given, except that an item comes after all that it goes into.
fn downward(steps: [Step], tools: [ItemId]) -> List<ItemId> {
  var goes_into = List<(ItemId, ItemId)>()
  for step in steps {
    for item in step.picked_for {
      for stack in step.recipe.ingredients { goes_into.push((stack.item, item)) }
    }
  }

  :sorted(items) = graph.dependency_order(tools, goes_into) else panic("no item goes into itself")
  items
}

// A turn has shifts of what one step makes. It saves just enough that the step runs the fewest
// batches, since saving more could cost another tool. Returns how many more it runs for survivors.
fn Constraints.take_turn(edit self, shifts: [Shift]) -> Int {
  var batches = 0
  for together in shifts.chunks(@weighing.shifts_at_a_time(shifts.size)) {
    batches = max(batches, @keep_cheapest_orders(together))
  }

  for shift in shifts {
    if @weighing.leaves_spare(shift.spare, batches) { @with_spare.push(shift.roles) }
  }

  batches
}

// Returns the fewest further batches that any order takes, and keeps to the orders that do.
fn Constraints.keep_cheapest_orders(edit self, shifts: [Shift]) -> Int {
  var least = 0
  for shift in shifts {
    missing = max(shift.roles.most_needed() - @most_used_up(shift) - shift.spare, 0)
    least = max(least, Int(missing).ceil_div(shift.batch_size))
  }

  tools = @add_tools(shifts, least)
  more = @batches_to_finish(tools)
  if more > 0 {
    for _ in tools { @remove_last_tool() }
    _ = @add_tools(shifts, least + more)
  }

  least + more
}

// No count is above the largest Int, so using up more than that would save no more.
fn Constraints.used_up(self, consumer: Demand) -> Amount {
  consumer.count.saturating_mul(@batches[consumer.step])
}

fn Constraints.most_used_up(self, shift: Shift) -> i128 {
  var total: i128 = 0
  for consumer in shift.roles.consumers { total += @used_up(consumer) }
  total
}

// Returns the new nodes. A shift has none if these further batches are plenty in any order.
fn Constraints.add_tools(edit self, shifts: [Shift], batches: Int) -> List<Int> {
  var tools = List<Int>()
  for shift in shifts {
    survivors = shift.spare + i128(batches) * shift.batch_size
    if survivors >= shift.roles.most_needed() { continue }

    tool = @waits_for.size
    @waits_for.push(shift.roles.users.map(user => user.step))
    for consumer in shift.roles.consumers { @waits_for[consumer.step].push(tool) }
    @saved.push(Saved {
      users: shift.roles.users,
      batch_size: shift.batch_size,
      used_up: Map.of(shift.roles.consumers, consumer => (consumer.step, @used_up(consumer))),
      total: survivors + @most_used_up(shift),
    })

    tools.push(tool)
  }

  tools
}

fn Constraints.remove_last_tool(edit self) {
  saved = @saved.pop() else panic("the tool was added")
  _ = @waits_for.pop()
  for consumer, _ in saved.used_up { _ = @waits_for[consumer].pop() }
}

// How many more batches of these tools it takes for there to be an order.
fn Constraints.batches_to_finish(self, tools: [Int]) -> Int {
  // Only what might come before a user can be in the way, so the other nodes needn't be tried.
  earlier = graph.reachable(tools, node => @waits_for[node])
  if tools.all(tool => @tool_at(tool).is_enough_after(earlier)) { return 0 }

  var placing = Placing.new(self, earlier.keys()), batches = 0
  loop {
    placing.advance(self)
    wanted = tools.filter_map(tool => placing.batches_for_next_user(tool, @tool_at(tool)))
    more = wanted.min() else return batches
    for tool in tools { placing.supply(tool, i128(more) * @tool_at(tool).batch_size) }
    batches += more
  }
}

fn Saved.is_enough_after(self, steps: Set<Int>) -> Bool {
  var left = @total
  for consumer, amount in @used_up {
    if steps.has(consumer) { left -= amount }
  }

  @users.all(user => user.count <= left)
}
