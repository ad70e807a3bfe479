// Which steps run, in what order, and for how many batches.
import ./book { ItemId, Stack }
import ./choices { Choices }
import ./hindsight { Hindsight }
import ./ledger { Ledger }
import ./order {
  follows_picks, in_order, makes_each_once, makes_inputs_first, picked_steps, rearranged,
}
import ./reordering { Reordering }
import ./step { Step }

// Without by-products every step runs, so a ledger only helps to choose their order. The batches
// are left for the plan to count.
pub fn order_without_by_products(picked: [Step], goal: Stack) -> List<Step> {
  proved require makes_each_once(picked)
  claim every step in picked { result.has(step) }
  claim every step in result { picked.has(step) }
  claim makes_each_once(result) and makes_inputs_first(result)

  var learned = Hindsight.new(picked)
  var steps = in_order(picked, goal, learned)
  if not hindsight.is_needed(steps) { return steps }

  var counted = Ledger.new(steps, goal), search = Reordering.new(steps)
  while learned.learn(counted) {
    steps = in_order(picked, goal, learned)
    counted = Ledger.new(copy steps, goal)
  }

  while search.better_order(counted.steps, goal) is some(positions) {
    steps = rearranged(steps, positions)
    counted = Ledger.new(copy steps, goal)
  }

  steps
}

// With by-products, some steps are dropped, and the rest come with their batches for the plan to
// check.
pub fn steps_with_by_products(
  take picked: List<Step>,
  choices: Choices,
  goal: Stack,
) -> List<Step> {
  proved require makes_each_once(picked) and every step in picked { follows_picks(choices, step) }
  claim every step in result { follows_picks(choices, step) }
  claim makes_each_once(result) and makes_inputs_first(result)

  var steps = final_count(picked, choices, goal).running_steps()
  var search = Reordering.new(steps)
  while search.better_order(steps, goal) is some(positions) {
    invariant every step in steps { follows_picks(choices, step) }
    invariant makes_each_once(steps) and makes_inputs_first(steps)

    steps = Ledger.new(rearranged(steps, positions), goal).running_steps()
  }

  steps
}

// A step that's dropped mustn't stand in the way of a by-product or a tool, so the rest are put in
// order again without it. If that leaves its item short, it comes back for good, so the loop ends.
// Likewise, with several products only the count shows which tools are worth saving.
fn final_count(take picked: List<Step>, choices: Choices, goal: Stack) -> Ledger {
  proved require makes_each_once(picked) and every step in picked { follows_picks(choices, step) }
  claim every step in result.steps { follows_picks(choices, step) }
  claim makes_each_once(result.steps) and makes_inputs_first(result.steps)

  var covered = Set<ItemId>(), tried = Set<ItemId>(), learned = Hindsight.new(picked)
  loop {
    invariant makes_each_once(picked) and every step in picked { follows_picks(choices, step) }

    counted = Ledger.new(in_order(picked, goal, learned), goal)
    short = covered.filter(item => counted.shortfall(item) > 0)
    for item in short { _ = covered.swap_remove(item) }
    if short.is_empty() {
      untried = counted.covered_items().filter(item => not tried.has(item))
      has_learned = learned.learn(counted)
      if untried.is_empty() and not has_learned { return counted }
      covered.extend(untried)
      tried.extend(untried)
    }

    picked = picked_steps(choices, goal.item, covered)
  }
}
