// With several products to a recipe, saving one tool can change how many there are of another, so
// tool_order's choice isn't always the best. This looks for an order that takes fewer of some item
// and no more of any, by turning pairs of steps round and counting again.
//
// It starts with a pair that could save a tool. If the new order takes more of something else, it
// goes on with just the pairs that could undo that, so it counts few of the possible orders.
part reordering/obtained, reordering/pairs

import graph
import ./book { ItemId, Stack }
import ./by_product_order
import ./ledger { Ledger }
import ./order { makes_each_once, supply_waits }
import ./step { Step }
import ./tool_costs { costly_tools, deciding_users }

// Work is measured in looks at a step or at one of its items. This much takes about a tenth of a
// second, and is all that's spent on one plan.
const work_allowed = 3_000_000
const looks_per_count = 10

pub type Reordering {
  first_step_count: Size,
  work_left: Int = work_allowed,
  tries: Map<ItemId, Int> = Map(),
}

pub fn Reordering.new(steps: [Step]) -> Reordering { Reordering { first_step_count: steps.size } }

// Takes steps that have been counted, and returns their positions in a better order, if it finds
// one in time. Each by-product still comes before all the steps that it could serve.
pub fn Reordering.better_order(edit self, steps: [Step], goal: Stack) -> List<Int>? {
  proved require makes_each_once(steps)

  work_per_count =
    looks_per_count * steps.sum(step => step.recipe.products.size + step.recipe.inputs().size)
  if not @can_afford(work_per_count) { return none }

  start = Trial {
    order: List.filled_by(steps.size, at => at),
    counted: Ledger.as_counted(steps, goal),
  }

  // A step that a better order has dropped may have been holding up a by-product.
  var wanted = costly_tools(start.counted)
  if steps.size < @first_step_count {
    given = steps.flat_map(step => step.by_products().map(stack => stack.item))
    wanted.add_all(Set.of(given).filter(item => start.counted.shortfall(item) > 0))
  }

  for item in wanted.keys().sorted_by(item => @tries.get(item) else 0) {
    if not @can_afford(work_per_count) { break }
    @tries.increment(item)
    var search = OrderSearch {
      steps,
      goal,
      to_save: item,
      to_beat: obtained_in(start.counted),
      waits_for: by_product_order.waits_in(steps, start.order, supply_waits(steps)).by_node(),
      work_per_count,
      work_limit: @share(),
      work_done: work_per_count,
    }

    found = search.improve(start) catch OutOfWork { .. } { none }
    @work_left -= search.work_done
    if found is not none { return found }
  }

  none
}

// The items take turns, and one that's hard to weigh leaves half of the work for the others.
fn Reordering.share(self) -> Int { @work_left / 2 }

fn Reordering.can_afford(self, work_per_count: Int) -> Bool { @share() > 2 * work_per_count }

// The search for an order that saves more of one item. Steps are named by their place in `steps`.
type OrderSearch {
  steps: [Step],
  goal: Stack,
  to_save: ItemId,
  to_beat: Map<ItemId, Obtained>,
  // This includes the pairs that have been decided on the way to the order that's being tried.
  waits_for: List<List<Int>>,
  work_per_count: Int,
  work_limit: Int,
  work_done: Int,
}

type Trial { order: List<Int>, counted: Ledger }

type OutOfWork {}

fn OrderSearch.spend(edit self, work: Int) {
  @work_done += work
  if @work_done > @work_limit { fail OutOfWork {} }
}

// The step, and all that have to come before it.
fn OrderSearch.up_to(edit self, step: Int) -> Set<Int> {
  var links = 1
  found = graph.reachable([step], node => {
    links += @waits_for[node].size
    @waits_for[node]
  })

  @spend(links)
  found
}

// A pair that's been tried the other way round is then held as it is, so no order is counted twice.
fn OrderSearch.improve(edit self, trial: Trial) -> List<Int>? {
  obtained = obtained_in(trial.counted)
  excess = obtained.filter_map((item, now) => if now.exceeds(@to_beat[item]) { item } else { none })
  if excess.is_empty() and obtained != @to_beat { return trial.order }

  pairs = if excess.first() is some(item) {
    @pairs_to_lessen(trial, item)
  } else {
    @pairs_to_save(trial)
  }

  var held = List<Int>()
  for (first, second) in pairs {
    moved = @up_to(second)
    if moved.has(first) { continue }

    @waits_for[first].push(second)
    turned = @count(moved_before(trial.order, moved, first))
    if @improve(turned) is some(found) { return found }
    _ = @waits_for[first].pop()
    @waits_for[second].push(first)
    held.push(second)
  }

  for second in held { _ = @waits_for[second].pop() }
  none
}

fn OrderSearch.count(edit self, take order: List<Int>) -> Trial {
  @spend(@work_per_count)
  Trial { counted: Ledger.new(order.map(at => @steps[at]), @goal), order }
}

fn moved_before(order: [Int], moved: Set<Int>, step: Int) -> List<Int> {
  at = order.find(step) else panic("an order has every step")
  order[..at] + order[at..].sorted_by(later => not moved.has(later))
}
