// Places nodes from last to first. Placing one never holds up another, so if it gets stuck there's
// no order at all without more survivors.
part of tool_order

type Placing {
  // For each node but the tools', how many of those that wait for it are still to be placed.
  held_by: Map<Int, Int> = Map(),
  stocks: Map<Int, Stock> = Map(),
  ready: Deque<Int> = Deque(),
  // The consumers that were needed, each with a step that it waits for.
  pairs: List<(Int, Int)> = [],
}

// `at_hand` counts a tool's survivors, and what the steps that are placed use up. That has been
// enough for the first `served` of its users. `consumer` is the last step that added to it.
type Stock { at_hand: i128, served: Size = 0, consumer: Int? = none }

// The nodes have to include all that they wait for, and any others are taken to come after them.
fn Placing.new(constraints: Constraints, nodes: [Int]) -> Placing {
  var placing = Placing {}
  for node in nodes {
    if constraints.is_tool(node) {
      placing.stocks[node] = Stock { at_hand: constraints.tool_at(node).total }
    } else {
      placing.held_by[node] = 0
    }
  }

  for node in nodes {
    for earlier in constraints.waits_for[node] {
      if edit placing.held_by.get(earlier) is some(count) {
        count += 1
      } else {
        placing.stocks[earlier].at_hand -= constraints.tool_at(earlier).used_up[node]
      }
    }
  }

  for node in nodes {
    is_ready = if placing.held_by.get(node) is some(count) {
      count == 0
    } else {
      constraints.tool_at(node).users[0].count <= placing.stocks[node].at_hand
    }

    if is_ready { placing.ready.push_back(node) }
  }

  placing
}

fn Placing.advance(edit self, constraints: Constraints) {
  while @ready.pop_front() is some(node) {
    if constraints.is_tool(node) {
      @serve(node, constraints.tool_at(node).users)
      continue
    }

    for earlier in constraints.waits_for[node] {
      if constraints.is_tool(earlier) {
        @use_up(earlier, constraints.tool_at(earlier), node)
      } else {
        @release(earlier)
      }
    }
  }
}

// Each consumer waits for the next that's placed, so a user needs a pair with just one of them.
fn Placing.use_up(edit self, tool: Int, saved: Saved, consumer: Int) {
  edit stock = @stocks[tool]
  if stock.at_hand >= saved.users[saved.users.size - 1].count { return }
  if replace(edit stock.consumer, consumer) is some(later) { @pairs.push((later, consumer)) }
  @supply(tool, saved.used_up[consumer])
}

fn Placing.supply(edit self, tool: Int, amount: i128) {
  @stocks[tool].at_hand += amount
  @ready.push_back(tool)
}

fn Placing.serve(edit self, tool: Int, users: [Demand]) {
  while users.get(@stocks[tool].served) is some(user) and user.count <= @stocks[tool].at_hand {
    @stocks[tool].served += 1
    if @stocks[tool].consumer is some(consumer) { @pairs.push((consumer, user.step)) }
    @release(user.step)
  }
}

fn Placing.batches_for_next_user(self, tool: Int, saved: Saved) -> Int? {
  user = try saved.users.get(@stocks[tool].served)
  Int(user.count - @stocks[tool].at_hand).ceil_div(saved.batch_size)
}

fn Placing.release(edit self, node: Int) {
  edit count = @held_by[node]
  count -= 1
  if count == 0 { @ready.push_back(node) }
}
