// What counting one order shows about the tools, for the next order to go by. With several products
// to a recipe, only the count shows which tools are worth saving, and how many of each.
import ./ledger { Ledger }
import ./step { Step }
import ./tool_costs { ToolUse }
import ./weighing { Weighing }

pub type Hindsight {
  // This stays the same as steps are dropped and come back, so that each count can revise the last.
  pub readonly weighing: Weighing,
  pub readonly tool_use: ToolUse = ToolUse {},
  revisions: Size = 0,
}

pub fn Hindsight.new(picked: [Step]) -> Hindsight {
  Hindsight { weighing: Weighing.for_steps(picked) }
}

pub fn is_needed(steps: [Step]) -> Bool { steps.any(step => step.recipe.products.size > 1) }

pub fn Hindsight.is_blank(self) -> Bool { @revisions == 0 }

// Returns whether the count showed anything new.
pub fn Hindsight.learn(edit self, counted: Ledger) -> Bool {
  if not is_needed(counted.steps) or not @weighing.may_revise(@revisions) { return false }

  revised = @weighing.revise(@tool_use, counted)
  if revised == @tool_use { return false }
  @tool_use = revised
  @revisions += 1
  true
}
