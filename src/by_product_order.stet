// A step that gives a by-product comes before those that could use it, wherever the order allows.
import ./book { ItemId }
import ./step { Step }
import ./wishes

// Each pair is a node and another that it waits for. The first nodes are the steps.
pub data Waits {
  node_count: Size,
  pairs: List<(Int, Int)>,
  // For a step and one of its inputs, the node for the by-products that it waits for, if any.
  given: Map<(Int, ItemId), Int> = Map(),
}

// For each node, those that it waits for.
pub fn Waits.by_node(self) -> List<List<Int>> {
  var lists = List.filled(@node_count, List<Int>())
  for (node, other) in @pairs { lists[node].push(other) }
  lists
}

// Adds to `supplies`, the pairs that have to hold anyway. Steps are positions in `steps`. Where two
// steps compete, the one that's reached first from the goal gets its by-product.
pub fn waits(steps: [Step], supplies: [(Int, Int)]) -> Waits {
  claim result.node_count >= steps.size
  claim every pair in supplies { result.pairs.has(pair) }

  var givers = Map<ItemId, List<Int>>()
  for at, step in steps {
    for stack in step.by_products() { givers.get_or_insert(stack.item, []).push(at) }
  }

  if givers.is_empty() { return Waits { node_count: steps.size, pairs: supplies } }

  var nodes = steps.map(step => wishes.Node { wishes: step.recipe.inputs() })
  for (user, supplier) in supplies { nodes[user].needs.push(supplier) }

  waits_in(steps, wishes.sorted(nodes, givers), supplies)
}

// Adds the pairs that keep each by-product before all the steps that it could serve in this order.
//
// There's a further node for each by-product of each step, which stands for all of that item that's
// been given so far. That keeps the pairs few when many steps give an item and many use it.
pub fn waits_in(steps: [Step], order: [Int], supplies: [(Int, Int)]) -> Waits {
  claim result.node_count >= steps.size
  claim every pair in supplies { result.pairs.has(pair) }

  var found = Waits { node_count: steps.size, pairs: supplies }, so_far = Map<ItemId, Int>()
  for at in order {
    for input in steps[at].recipe.inputs() {
      if so_far.get(input) is some(given) {
        found.pairs.push((at, given))
        found.given[(at, input)] = given
      }
    }

    for stack in steps[at].by_products() {
      given = found.node_count
      found.node_count += 1
      if so_far.get(stack.item) is some(before) { found.pairs.push((given, before)) }
      found.pairs.push((given, at))
      so_far[stack.item] = given
    }
  }

  found
}
