// A plan in the forms that people read: a bill, and a nested list of what goes into what.
import unicode
import ./book { Book, ItemId, Stack }
import ./choices { Choices }
import ./plan { Plan, Tally }
import ./step { Step }

pub data Entry { item: ItemId, count: Int, is_tool: Bool = false }

// The lists of entries are sorted by name.
pub data Breakdown { goal: Stack, raw: List<Entry>, steps: List<Step>, leftovers: List<Entry> }

pub fn Breakdown.new(book: Book, choices: Choices, goal: Stack) -> Breakdown {
  claim if succeeds {
    Plan.new(goal, choices) returns planned and presents(result, planned)
  }

  counted = Plan.new(goal, choices)
  steps = counted.steps
  tools = Set.of(steps.flat_map(step => step.recipe.tools))
  ingredients = Set.of(steps.flat_map(step => step.recipe.ingredients.map(stack => stack.item)))
  Breakdown {
    goal,
    raw: entries(book, counted.raw, tools.difference(ingredients)),
    steps,
    leftovers: entries(book, counted.leftovers, tools),
  }
}

pub spec fn presents(breakdown: Breakdown, planned: Plan) -> Bool {
  breakdown.goal == planned.goal
    and breakdown.steps == planned.steps
    and lists(breakdown.raw, planned.raw)
    and lists(breakdown.leftovers, planned.leftovers)
}

// Each item of the tally has one entry, with its count, and there are no others.
spec fn lists(entries: [Entry], tally: Tally) -> Bool {
  entries.all_distinct(entry => entry.item)
    and (every entry in entries { entry.count == tally.count(entry.item) and entry.count > 0 })
    and every item: ItemId {
      tally.count(item) == 0 or any entry in entries { entry.item == item }
    }
}

fn entries(book: Book, tally: Tally, tools: Set<ItemId>) -> List<Entry> {
  claim lists(result, tally)

  named = tally.items().map(item => (unicode.name_key(book.name(item)), item)).sorted()
  named.map(((_, item)) => Entry { item, count: tally.count(item), is_tool: tools.has(item) })
}

// Where the items in a row of the outline come from. `crafted` holds a position in `steps`.
pub type Source = gathered | crafted(Size) | shown_above

// The entry's count is what all the batches of the row's parent take.
pub data Row { depth: Size, entry: Entry, source: Source }

// An item's inputs are listed only where it first appears, for all its batches. A batch may serve
// several branches, so to list it under each would count its materials more than once.
pub fn Breakdown.outline(self) -> List<Row> {
  var sources = Map<ItemId, Source>(), rows = List<Row>()
  for at, step in @steps { sources[step.recipe.first_product().item] = :crafted(at) }

  var pending: List<(Size, Entry)> = [(0, Entry { item: @goal.item, count: @goal.count })]
  while pending.pop() is some((depth, entry)) {
    source = sources.get(entry.item) else :gathered
    rows.push(Row { depth, entry, source })
    if source is :crafted(at) {
      sources[entry.item] = :shown_above
      for input in reverse inputs_of(@steps[at]) { pending.push((depth + 1, input)) }
    }
  }

  rows
}

// What all of a step's batches take together.
pub fn inputs_of(step: Step) -> List<Entry> {
  step.recipe.ingredients.map(stack => Entry {
    item: stack.item,
    count: stack.count * step.batches,
  }) + step.recipe.tools.map(item => Entry { item, count: 1, is_tool: true })
}
