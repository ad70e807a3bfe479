// The choices that a session starts with.
//
// Each item gets its first recipe that makes no loop. Simply going down the file would let
// "9 Ingot = Block" shut out both "Block = 9 Ingot" and "Ingot = Ore", and leave blocks as a raw
// material. So the choices are first built upward from the raw materials.
import graph
import ./book { Book, ItemId, RecipeId }
import ./choices { Choices }

pub fn starting_choices(book: Book) -> Choices {
  // From the top down, each check for a loop ends at once, since nothing below is chosen yet.
  var choices = Choices.new()
  for recipe in reverse build_upward(book) {
    choices.choose(book.recipes[recipe]) catch _ { panic("a recipe only needs earlier items") }
  }

  while prefer_earlier_recipes(book, edit choices) {}
  choices
}

// Moves each item to an earlier recipe if that makes no loop, and returns whether any moved.
fn prefer_earlier_recipes(book: Book, edit choices: Choices) -> Bool {
  var has_moved = false
  for id: ItemId, item in book.items {
    if item.is_marked_raw { continue }
    for recipe in item.made_by {
      if choices.recipes.get(id) == book.recipes[recipe] { break }
      choices.choose(book.recipes[recipe]) catch _ { continue }
      has_moved = true
      break
    }
  }

  has_moved
}

// An item is settled once it's known to be raw, or has a recipe whose inputs are all settled.
type Progress {
  settled: Set<ItemId> = Set(),
  unsettled_inputs: SideTable<RecipeId, Int>,
  ready: Heap<RecipeId> = Heap(),
}

fn Progress.settle(edit self, book: Book, item: ItemId) {
  if not @settled.add(item) { return }
  for recipe in book.items[item].used_in {
    @unsettled_inputs[recipe] -= 1
    if @unsettled_inputs[recipe] == 0 { @ready.push(recipe, is_earlier) }
  }
}

fn is_earlier(first: RecipeId, second: RecipeId) -> Bool { first < second }

// Returns at most one recipe for each item. Each needs only raw items, and what earlier ones make.
fn build_upward(book: Book) -> List<RecipeId> {
  var recipes = List<RecipeId>()
  var progress = Progress {
    unsettled_inputs: SideTable { items: book.recipes.map(recipe => Set.of(recipe.inputs()).size) },
  }

  for id: ItemId, item in book.items {
    if item.is_marked_raw or item.made_by.is_empty() { progress.settle(book, id) }
  }

  for fallback in fallback_order(book) {
    while progress.ready.pop(is_earlier) is some(ready) {
      output = book.recipes[ready].output.item
      if progress.settled.has(output) { continue }
      recipes.push(ready)
      progress.settle(book, output)
    }

    progress.settle(book, fallback)
  }

  recipes
}

// When only loops are left, as with a gem and its block, something has to be treated as raw. The
// loop that others depend on goes first. Within it, the item that comes in the largest batches is
// the smallest unit, and so the likeliest to be gathered.
fn fallback_order(book: Book) -> List<ItemId> {
  may_need = graph.Graph.of(book.items, (edges, item) => {
    for recipe in item.made_by {
      for input in book.recipes[recipe].inputs() { edges.add(Int(input)) }
    }
  })

  loops = may_need.strongly_connected_components().labels
  batch_sizes = book.items.map(item => largest_batch(book, item.made_by))
  items = List.filled_by(book.items.size, at => ItemId.at(book.items, at))
  items.sorted_by(item => (loops[Int(item)], -batch_sizes[Int(item)]))
}

fn largest_batch(book: Book, recipes: [RecipeId]) -> Int {
  recipes.map(recipe => Int(book.recipes[recipe].output.count)).max() else 0
}
