import graph
import random

fn some_of(edit rng: random.Rng, numbers: [Int]) -> List<Int> {
  var chosen = List<Int>()
  for number in numbers {
    if rng.below(4) == 0 { chosen.push(number) }
  }

  chosen
}

test "of two wishes that compete, the first node's is granted" {
  groups: Map<Int, List<Int>> = Map.of_pairs([(0, [0]), (1, [1])])
  expect sorted([Node<Int> { wishes: [1] }, Node<Int> { wishes: [0] }], groups) == [1, 0]
}

test "needs are met, and a wish is only refused for a loop" (seed: u64) {
  var rng = random.new(seed)
  numbers = List.filled_by(1 + rng.below(12), at => at)
  var ranked = copy numbers, nodes = List.filled(numbers.size, Node<Int> {})
  var groups = Map<Int, List<Int>>()
  rng.shuffle(edit ranked)
  for rank, at in ranked {
    nodes[at] = Node {
      needs: some_of(edit rng, ranked[..rank]),
      wishes: some_of(edit rng, numbers),
    }

    groups[at] = some_of(edit rng, numbers)
  }

  order = sorted(nodes, groups)
  expect order.sorted() == numbers

  place = numbers.sorted_by(at => order[at])
  wanted = nodes.map(node => node.needs + node.wishes.flat_map(group => groups[group]))
  granted = numbers.map(at => wanted[at].filter(other => place[other] < place[at]))
  for at, node in nodes {
    expect node.needs.all(need => granted[at].has(need))
    for other in wanted[at] {
      expect granted[at].has(other) or graph.reachable([other], next => granted[next]).has(at)
    }
  }
}
