// Why the accounts stay exact when a step is put before the rest.
part of plan

// Anything beyond what the steps need is still there at the end.
proof fn extra_remains(steps: [Step], goal: Stack, item: ItemId, held: Int, extra: Int) {
  require extra >= 0
  claim if left_after(steps, goal, item, held) is some(left) {
    left_after(steps, goal, item, held + extra) is some(more) and more == left + extra
  }

  if steps.first() is some(step) {
    extra_remains(steps[1..], goal, item, held - used_up(step, item) + made(step, item), extra)
  }
}
