// The two ways to weigh saving one tool against saving another, and all that differs between them.
//
// If no step needs more than one of a tool, each tool is either saved or replaced. So they're
// weighed one by one, and it's enough to learn which of them are costly.
//
// A tool with a count can be saved in part. What the rest costs depends on how many are to spare,
// and on the batches that it shares with its step's other products. So those products are weighed
// together, by the batches that their step has to run.
//
// The two don't always settle on the same order, so using either for every plan would change some
// bills.
import ./book { ItemId }
import ./ledger { Ledger }
import ./step { Step }
import ./tool_costs { ToolUse }

pub type Weighing = one_by_one | by_batches

pub fn Weighing.for_steps(steps: [Step]) -> Weighing {
  if steps.any(step => step.has_tool_count()) { :by_batches } else { :one_by_one }
}

// The items that share this one's turn to be saved. `made_with` has all that its step is picked
// for.
pub fn Weighing.turn_of(self, item: ItemId, take made_with: List<ItemId>) -> List<ItemId> {
  match self {
    :one_by_one => [item]
    :by_batches => made_with
  }
}

// How many of a turn's shifts are saved at a time. Taken alone, one is saved even if another can't
// be.
pub fn Weighing.shifts_at_a_time(self, shifts: Size) -> Size {
  match self {
    :one_by_one => 1
    :by_batches => shifts
  }
}

// Whether a shift may have been allowed more survivors than it needs, because those cost nothing.
pub fn Weighing.leaves_spare(self, spare: Int, further_batches: Int) -> Bool {
  match self {
    :one_by_one => spare > 0
    :by_batches => spare > 0 or further_batches > 0
  }
}

// What's known of the tools after one more count.
pub fn Weighing.revise(self, known: ToolUse, counted: Ledger) -> ToolUse {
  match self {
    :one_by_one => {
      var revised = copy known

      // A costly tool is known to have nothing to spare for any user.
      for tool in tool_costs.costly_tools(counted) { revised.spare[tool] = Map() }
      revised
    }
    :by_batches => {
      found = tool_costs.tool_use(counted)
      if found.batches.is_empty() { known } else { found }
    }
  }
}

const revisions_to_settle = 10

// Costly tools are only ever added, so that ends by itself. But a new order may change the batches
// that it was chosen for, and two orders may take turns forever.
pub fn Weighing.may_revise(self, revisions: Size) -> Bool {
  match self {
    :one_by_one => true
    :by_batches => revisions < revisions_to_settle
  }
}
