// The starting picks while they're being worked out. That may try every recipe in the file several
// times, so unlike Choices it only says whether there's a loop, and searches far less to find out.
import ./book { Book, ItemId, RecipeId }

pub type Draft {
  picks: SideTable<ItemId, RecipeId?>,
  inputs: SideTable<RecipeId, List<ItemId>>,
  // Where each item was found by the search that's under way.
  sides: SideTable<ItemId, Side>,
}

type Side = unseen | below | above

pub fn Draft.new(book: Book) -> Draft {
  Draft {
    picks: SideTable.filled(book.items, none),
    inputs: SideTable { items: book.recipes.map(recipe => recipe.inputs()) },
    sides: SideTable.filled(book.items, :unseen),
  }
}

pub fn Draft.recipes(self) -> List<RecipeId> { @picks.items.filter_map(pick => pick) }

pub fn Draft.is_picked(self, book: Book, recipe: RecipeId) -> Bool {
  @picks[book.output(recipe)] == recipe
}

pub fn Draft.is_gathered(self, item: ItemId) -> Bool { @picks[item] is none }

pub fn Draft.pick(edit self, book: Book, recipe: RecipeId) { @picks[book.output(recipe)] = recipe }

// One end of a search. `work` counts the links that it has looked at.
type End { side: Side, found: List<ItemId> = [], next: Size = 0, work: Int = 0 }

// Returns true if the other end has found this item already.
fn End.meets_at(edit self, edit sides: SideTable<ItemId, Side>, item: ItemId) -> Bool {
  if sides[item] != :unseen { return sides[item] != @side }
  sides[item] = @side
  @found.push(item)
  false
}

// Searches down from the recipe's inputs and up from its output, until the two meet or one ends.
pub fn Draft.would_loop(edit self, book: Book, recipe: RecipeId) -> Bool {
  var down = End { side: :below }, up = End { side: :above }
  _ = up.meets_at(edit @sides, book.output(recipe))
  var has_met = @step_down(edit down, recipe)
  while not has_met
      and down.found.get(down.next) is some(lower)
      and up.found.get(up.next) is some(upper) {
    if down.work <= up.work + book.items[upper].used_in.size {
      down.next += 1
      if @picks[lower] is some(picked) { has_met = @step_down(edit down, picked) }
    } else {
      up.next += 1
      has_met = @step_up(edit up, book, upper)
    }
  }

  for item in down.found { @sides[item] = :unseen }
  for item in up.found { @sides[item] = :unseen }
  has_met
}

fn Draft.step_down(edit self, edit down: End, recipe: RecipeId) -> Bool {
  down.work += @inputs[recipe].size
  for input in @inputs[recipe] {
    if down.meets_at(edit @sides, input) { return true }
  }

  false
}

fn Draft.step_up(edit self, edit up: End, book: Book, item: ItemId) -> Bool {
  up.work += book.items[item].used_in.size
  for user in book.items[item].used_in {
    if @is_picked(book, user) and up.meets_at(edit @sides, book.output(user)) { return true }
  }

  false
}
