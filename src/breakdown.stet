// A plan in the forms that people read: a bill, and a nested list of what goes into what.
import unicode
import ./book { Book, ItemId, Stack }
import ./choices { Choices }
import ./plan { Plan, Tally }
import ./step { Step }

pub data Entry { item: ItemId, count: Int, is_tool: Bool = false }

// The lists of entries are sorted by name.
pub data Breakdown { goal: Stack, raw: List<Entry>, steps: List<Step>, leftovers: List<Entry> }

pub fn Breakdown.new(book: Book, choices: Choices, goal: Stack) -> Breakdown {
  claim if succeeds {
    Plan.new(goal, choices) returns planned and presents(result, planned)
  }

  counted = Plan.new(goal, choices)
  steps = counted.steps
  tools = Set.of(steps.flat_map(step => step.recipe.tools.map(tool => tool.item)))
  ingredients = Set.of(steps.flat_map(step => step.recipe.ingredients.map(stack => stack.item)))
  Breakdown {
    goal,
    raw: entries(book, counted.raw, tools.difference(ingredients)),
    steps,
    leftovers: entries(book, counted.leftovers, tools),
  }
}

pub spec fn presents(breakdown: Breakdown, planned: Plan) -> Bool {
  breakdown.goal == planned.goal
    and breakdown.steps == planned.steps
    and lists(breakdown.raw, planned.raw)
    and lists(breakdown.leftovers, planned.leftovers)
}

// Each item of the tally has one entry, with its count, and there are no others.
spec fn lists(entries: [Entry], tally: Tally) -> Bool {
  entries.all_distinct(entry => entry.item)
    and (every entry in entries { entry.count == tally.count(entry.item) and entry.count > 0 })
    and every item: ItemId {
      tally.count(item) == 0 or any entry in entries { entry.item == item }
    }
}

fn entries(book: Book, tally: Tally, tools: Set<ItemId>) -> List<Entry> {
  claim lists(result, tally)

  named = tally.items().map(item => (unicode.name_key(book.name(item)), item)).sorted()
  named.map(((_, item)) => Entry { item, count: tally.count(item), is_tool: tools.has(item) })
}

// Where the items in a row of the outline come from.
pub type Source =
  | no_step                  // they're gathered, or are by-products
  | crafted(Size)            // by the step at this position, whose inputs follow
  | made_with(Size, ItemId)  // by that step, whose inputs are listed under this other product
  | shown_above
  | by_products_above

// This many of an item are by-products of making those others.
pub data Credit { count: Int, making: List<ItemId> }

// The entry's count is what all the batches of the row's parent take. An item's first row has the
// credits for all of its rows.
pub data Row { depth: Size, entry: Entry, source: Source, credits: List<Credit> }

// A step's inputs are listed only where it first appears, for all its batches. A batch may serve
// several branches, so to list it under each would count its materials more than once.
pub fn Breakdown.outline(self) -> List<Row> {
  var sources = Map<ItemId, Source>(), unlisted = @credits(), rows = List<Row>()
  for at, step in @steps {
    for item in step.picked_for { sources[item] = :crafted(at) }
  }

  var pending: List<(Size, Entry)> = [(0, Entry { item: @goal.item, count: @goal.count })]
  while pending.pop() is some((depth, entry)) {
    source = sources.get(entry.item) else :no_step
    credits = unlisted.swap_remove(entry.item) else []
    rows.push(Row { depth, entry, source, credits })
    match source {
      :crafted(at) => {
        for item in @steps[at].picked_for { sources[item] = :made_with(at, entry.item) }
        sources[entry.item] = :shown_above
        for input in reverse inputs_of(@steps[at]) { pending.push((depth + 1, input)) }
      }
      :made_with(_, _) => sources[entry.item] = :shown_above
      :no_step => if not credits.is_empty() { sources[entry.item] = :by_products_above }
      :shown_above | :by_products_above => {}
    }
  }

  rows
}

// A step is named by the products that it's picked for, leaving out any that nothing here uses.
fn Breakdown.credits(self) -> Map<ItemId, List<Credit>> {
  var wanted = Set.of([@goal.item]), credits = Map<ItemId, List<Credit>>()
  for step in @steps { wanted.extend(step.recipe.inputs()) }
  for step in @steps {
    for stack in step.by_products_used {
      making = step.picked_for.filter(item => wanted.has(item))
      credits.get_or_insert(stack.item, []).push(Credit { count: stack.count, making })
    }
  }

  credits
}

// What all of a step's batches take together.
pub fn inputs_of(step: Step) -> List<Entry> {
  step.recipe.ingredients.map(stack => Entry {
    item: stack.item,
    count: stack.count * step.batches,
  }) + step.recipe.tools.map(tool => Entry { item: tool.item, count: tool.count, is_tool: true })
}
