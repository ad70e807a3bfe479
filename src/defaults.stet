// The choices that a session starts with.
//
// Each item gets its first recipe that makes no loop. Simply going down the file would let
// "9 Ingot = Block" shut out both "Block = 9 Ingot" and "Ingot = Ore", and leave blocks as a raw
// material. So the choices are built upward from the raw materials, and where only loops are left,
// an item is gathered to break one.
//
// Such an item may turn out to be craftable once another loop has been broken. So a second pass
// picks again for it and for all that's made from it, which gathering finds.
import ./book { Book, Item, ItemId, RecipeId }
import ./choices { Choices, Pick }
import ./draft { Draft }
import ./gathering

pub fn starting_choices(book: Book) -> Choices {
  var draft = Draft.new(book)
  craftable = fallback_order(book)
  pick_for(book, edit draft, craftable)
  stale = gathering.items_to_pick_again(book, draft, craftable)
  pick_for(book, edit draft, stale)
  choices_from(book, draft)
}

fn choices_from(book: Book, draft: Draft) -> Choices {
  // From the top down, each check for a loop ends at once, since nothing below is chosen yet.
  layer = layers(book, item => item.made_by.filter(recipe => draft.is_picked(book, recipe)))
  picked = draft.recipes().map(line => (book.output(line), line))
  var choices = Choices.new()
  for (item, line) in reverse picked.sorted_by(((item, _)) => layer[item]) {
    pick = Pick { item, recipe: book.recipe_to_pick(line) }

    // allow(slow-guard): it only looks through one recipe's products.
    choices.choose(pick) catch _ { panic("a draft has no loops") }
  }

  choices
}

fn pick_for(book: Book, edit draft: Draft, items: [ItemId]) {
  if items.is_empty() { return }
  for recipe in build_upward(book, items) { draft.pick(book, recipe) }
  while prefer_earlier_recipes(book, edit draft) {}
}

// Moves each item to an earlier recipe if that makes no loop, and returns whether any moved.
fn prefer_earlier_recipes(book: Book, edit draft: Draft) -> Bool {
  var has_moved = false
  for item in book.items {
    if item.is_marked_raw { continue }
    for recipe in item.made_by {
      if draft.is_picked(book, recipe) { break }
      if draft.would_loop(book, recipe) { continue }
      draft.pick(book, recipe)
      has_moved = true
      break
    }
  }

  has_moved
}

// An item is settled once it's known to be at hand, or has a recipe whose inputs are all settled.
type Progress {
  settled: Set<ItemId> = Set(),
  unsettled_inputs: SideTable<RecipeId, Int>,
  // The items' layers, if each used its first recipe.
  layers: SideTable<ItemId, u32>,
  ready: Heap<Candidate> = Heap(),
}

// A later recipe is only taken when no first one is ready, and then in the lowest layer, since
// that's where the loop is that holds the rest up. This leaves few items to move afterward, which
// matters in a large file, as each move takes a search for a loop.
type Candidate { is_later: Bool, layer: u32, recipe: RecipeId }

Candidate is Ordered

fn is_preferred(first: Candidate, second: Candidate) -> Bool { first < second }

fn Progress.settle(edit self, book: Book, item: ItemId) {
  if not @settled.add(item) { return }
  for recipe in book.items[item].used_in {
    @unsettled_inputs[recipe] -= 1
    if @unsettled_inputs[recipe] > 0 { continue }

    output = book.output(recipe)
    is_later = recipe != book.items[output].made_by[0]
    @ready.push(Candidate { is_later, layer: @layers[output], recipe }, is_preferred)
  }
}

// Returns at most one recipe for each of these items, taking all others to be at hand. Whenever no
// more can be made, the first that's left is gathered.
fn build_upward(book: Book, items: [ItemId]) -> List<RecipeId> {
  var recipes = List<RecipeId>()
  var progress = Progress {
    unsettled_inputs: SideTable { items: book.recipes.map(recipe => Set.of(recipe.inputs()).size) },
    layers: layers(book, item => item.made_by.first_items(1)),
  }

  unsettled = Set.of(items)
  for item: ItemId, _ in book.items {
    if not unsettled.has(item) { progress.settle(book, item) }
  }

  for fallback in items {
    while progress.ready.pop(is_preferred) is some(ready) {
      output = book.output(ready.recipe)
      if progress.settled.has(output) { continue }
      recipes.push(ready.recipe)
      progress.settle(book, output)
    }

    progress.settle(book, fallback)
  }

  recipes
}

// When only loops are left, as with a gem and its block, something has to be treated as raw. The
// loop that others depend on goes first. Within it, the item that comes in the largest batches is
// the smallest unit, and so the likeliest to be gathered.
fn fallback_order(book: Book) -> List<ItemId> {
  layer = layers(book, item => item.made_by)
  batch_size = SideTable<ItemId, Int>.filled_by(book.items, item => largest_batch(book, item))
  items = List
    .filled_by(book.items.size, at => ItemId.at(book.items, at))
    .filter(item => not book.items[item].is_marked_raw and not book.items[item].made_by.is_empty())
  items.sorted_by(item => (layer[item], -batch_size[item]))
}

fn largest_batch(book: Book, item: Item) -> Int {
  item.made_by.map(recipe => Int(book.recipes[recipe].first_product().count)).max() else 0
}

// Numbers each item above all that these recipes need for it. The items of a loop share a number.
fn layers(book: Book, recipes_of: fn(Item) -> List<RecipeId>) -> SideTable<ItemId, u32> {
  SideTable { items: book.needs_by(recipes_of).strongly_connected_components().labels }
}
