// What counting one order shows about the tools, for the next order to go by. With several products
// to a recipe, only the count shows which tools are worth saving, and how many of each.
import ./book { ItemId }
import ./ledger { Ledger }
import ./step { Step }
import ./tool_costs { ToolUse }

pub type Hindsight {
  pub readonly costly: Set<ItemId> = Set(),
  // This is only kept if some tool has a count.
  pub readonly tool_use: ToolUse = ToolUse {},
  revisions: Size = 0,
}

// A new order may change the batches that it was chosen for, and two orders may take turns forever.
const revisions_to_settle = 10

pub fn Hindsight.new() -> Hindsight { Hindsight {} }

pub fn is_needed(steps: [Step]) -> Bool { steps.any(step => step.recipe.products.size > 1) }

// Returns whether the count showed anything new.
pub fn Hindsight.learn(edit self, counted: Ledger) -> Bool {
  if not is_needed(counted.steps) { return false }
  if @revisions > 0 or counted.steps.any(step => step.has_tool_count()) {
    tool_use = tool_costs.tool_use(counted)
    is_settled = tool_use.batches.is_empty() or tool_use == @tool_use
    if is_settled or @revisions == revisions_to_settle { return false }
    @tool_use = tool_use
    @revisions += 1
    return true
  }

  costly = tool_costs.costly_tools(counted)
  if @costly.has_all(costly) { return false }
  @costly.add_all(costly)
  true
}
