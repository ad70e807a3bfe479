// Sorts nodes that have to come after some others, and wish to come after some more.

pub data Node<G> {
  // These make no loop.
  needs: List<Int> = [],
  // It wishes to follow every member of these groups. Many nodes can share a group, so a thousand
  // steps that give slag and a thousand that use it don't make a million pairs.
  wishes: List<G> = [],
}

// Lists each node once. A wish is only refused if it would make a loop with the needs and the
// wishes that are granted. The nodes and their needs are taken in the order given, depth first,
// and the first to have its needs met gets its wishes.
pub fn sorted<G: Key + Plain>(
  take nodes: List<Node<G>>,
  take groups: Map<G, List<Int>>,
) -> List<Int> {
  var needed_by = List.filled(nodes.size, List<Int>())
  for at, edit node in nodes {
    for need in node.needs { needed_by[need].push(at) }
    node.needs.reverse()
    node.wishes.reverse()
  }

  for _, edit members in groups { members.reverse() }

  states = List.filled(nodes.size, State.free)
  var sort = Sort { nodes, groups, needed_by, states }
  for start in 0..sort.nodes.size {
    if sort.states[start] is :free { sort.begin(start) }
    while sort.stack.last()?.node is some(node) { sort.advance(node) }
  }

  sort.placed
}

// A node is held up if it's on the stack, or needs one that is. That's the depth of the first such.
type State = free | held_up(Size) | placed

// A node that's waiting for others to be placed. `parked` has the members of groups that it holds
// up. They go back once it's placed, so that no other wish tries them in the meantime.
type Frame<G> { node: Int, holds_up: List<Int>, parked: List<(G, Int)> = [] }

// The lists of needs, wishes and members are reversed, and are popped as they're dealt with.
type Sort<G: Key + Plain> {
  nodes: List<Node<G>>,
  groups: Map<G, List<Int>>,
  needed_by: List<List<Int>>,
  states: List<State>,
  stack: List<Frame<G>> = [],
  placed: List<Int> = [],
}

fn Sort.advance(edit self, node: Int) {
  if @nodes[node].needs.pop() is some(need) {
    if @states[need] is :free { @begin(need) }
    return
  }

  group = @nodes[node].wishes.pop() else return @finish()
  edit members = @groups.get(group) else return
  member = members.pop() else return
  @nodes[node].wishes.push(group)
  match @states[member] {
    :free => @begin(member)
    :held_up(depth) => @stack[depth].parked.push((group, member))
    :placed => {}
  }
}

fn Sort.begin(edit self, node: Int) {
  held_up = State.held_up(@stack.size)
  var holds_up: List<Int> = [node], next = 0
  @states[node] = held_up
  while holds_up.get(next) is some(held) {
    next += 1
    for user in @needed_by[held] {
      if @states[user] is not :free { continue }
      @states[user] = held_up
      holds_up.push(user)
    }
  }

  @stack.push(Frame { node, holds_up })
}

fn Sort.finish(edit self) {
  frame = @stack.pop() else panic("a node was begun")
  for held in frame.holds_up { @states[held] = :free }
  for (group, member) in frame.parked { @groups[group].push(member) }
  @states[frame.node] = :placed
  @placed.push(frame.node)
}
