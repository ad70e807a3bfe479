import ./defaults
import ./helpers

test "the outline's numbers add up to the bill" (lines: List<helpers.Line>, count: helpers.Few) {
  generated = helpers.book_of(lines)
  chosen = defaults.starting_choices(generated)
  for item: ItemId, _ in generated.items {
    shown = Breakdown.new(generated, chosen, Stack { item, count })
    rows = shown.outline()
    var balance = Map<ItemId, Int>()
    for entry in shown.raw { balance[entry.item] = entry.count }
    for step in shown.steps {
      for stack in step.recipe.products {
        balance.get_or_insert(stack.item, 0) += step.made(stack.item)
      }
    }

    for entry in shown.leftovers { balance[entry.item] -= entry.count }
    for row in rows {
      if not row.entry.is_tool { balance[row.entry.item] -= row.entry.count }
    }

    expect balance.all((_, amount) => amount == 0)
    expect rows.count(row => row.source is :crafted(_)) == shown.steps.size
  }
}
