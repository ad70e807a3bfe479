// Which steps run, in what order, and for how many batches.
import ./book { ItemId, Stack }
import ./choices { Choices }
import ./hindsight { Hindsight }
import ./ledger { Ledger }
import ./order { crafting_order, follows_picks, makes_each_once, makes_inputs_first }
import ./step { Step }

pub fn steps_for(choices: Choices, goal: Stack) -> List<Step> {
  claim every step in result { follows_picks(choices, step) }
  claim makes_each_once(result) and makes_inputs_first(result)

  final_count(choices, goal).running_steps()
}

// A step that's dropped mustn't stand in the way of a by-product or a tool, so the rest are put in
// order again without it. If that leaves its item short, it comes back for good, so the loop ends.
// Likewise, with several products only the count shows which tools are worth saving.
fn final_count(choices: Choices, goal: Stack) -> Ledger {
  var covered = Set<ItemId>(), tried = Set<ItemId>(), learned = Hindsight.new()
  loop {
    counted = Ledger.new(crafting_order(choices, goal, covered, learned), goal)
    short = covered.filter(item => counted.shortfall(item) > 0)
    if not short.is_empty() {
      for item in short { _ = covered.swap_remove(item) }
      continue
    }

    untried = counted.covered_items().filter(item => not tried.has(item))
    has_learned = learned.learn(counted)
    if untried.is_empty() and not has_learned { return counted }
    covered.extend(untried)
    tried.extend(untried)
  }
}
