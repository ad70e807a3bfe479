// An editor's session: the item that they're looking at, their choices, and the item that's being
// totaled. It knows nothing about the screen.
import ./book { Book, Count, ItemId, RecipeId, Stack }
import ./breakdown { Breakdown, Entry }
import ./choices { Choices, Loop, Pick, would_loop }
import ./defaults
import ./plan { TooMany }

// An item, and the selected row in each list beside it.
pub data Visit { item: ItemId, made_by_row: Size = 0, used_in_row: Size = 0, bill_row: Size = 0 }

pub type Totals = counted(Frozen<Breakdown>) | too_many(ItemId)

// The large parts are frozen, since the whole state is copied for each key.
pub type Browser {
  pub readonly book: Frozen<Book>,
  pub here: Visit,
  pub readonly trail: List<Visit> = [],
  pub readonly goal: Stack,
  pub readonly totals: Totals,
  // The goal's raw materials before the last pick, for showing what that changed.
  pub readonly earlier_raw: Frozen<List<Entry>>? = none,
  choices: Frozen<Choices>,
}
  // The totals are never out of date, and only a pick changes the choices.
  claim @totals == totals_for(@book.value, @choices.value, @goal)
  claim every method except [pick, gather, set_choices] { identical(@choices, old @choices) }

pub fn Browser.new(take book: Book) -> Browser {
  require book.items.size > 0

  goal = Stack { item: ItemId.at(book.items, 0), count: 1 }
  choices = defaults.starting_choices(book)
  totals = totals_for(book, choices, goal)
  Browser {
    book: Frozen.of(book),
    here: Visit { item: goal.item },
    goal,
    totals,
    choices: Frozen.of(choices),
  }
}

fn totals_for(book: Book, choices: Choices, goal: Stack) -> Totals {
  claim match result {
    :counted(counted) => Breakdown.new(book, choices, goal) returns made and counted.value == made
    :too_many(_) => Breakdown.new(book, choices, goal) fails TooMany { .. }
  }

  counted = Breakdown.new(book, choices, goal) catch overflow { return :too_many(overflow.item) }
  :counted(Frozen.of(counted))
}

// The goal stays as it is, so that a pick far down the chain shows in its bill.
pub fn Browser.step_to(edit self, item: ItemId) {
  if item != @here.item { @trail.push(replace(edit @here, Visit { item })) }
}

pub fn Browser.step_back(edit self) {
  if @trail.pop() is some(earlier) { @here = earlier }
}

pub fn Browser.start_over_at(edit self, item: ItemId) {
  @trail.clear()
  @here = Visit { item }
  @total_this_item()
}

pub fn Browser.total_this_item(edit self) {
  claim @goal.item == (old @here).item

  if @here.item != @goal.item { @set_goal(Stack { item: @here.item, count: 1 }) }
}

pub fn Browser.set_amount(edit self, count: Count) {
  claim @goal == Stack { item: (old @goal).item, count }

  @set_goal(Stack { item: @goal.item, count })
}

fn Browser.set_goal(edit self, goal: Stack) {
  @goal = goal
  @earlier_raw = none
  @totals = totals_for(@book.value, @choices.value, @goal)
}

pub fn Browser.is_picked(self, item: ItemId, recipe: RecipeId) -> Bool {
  @choices.recipes.get(item) == @book.recipe_to_pick(recipe)
}

pub fn Browser.is_gathered(self, item: ItemId) -> Bool { not @choices.recipes.has(item) }

// Fails with the loop, and changes nothing, if the item would depend on itself.
pub fn Browser.pick(edit self, item: ItemId, recipe: RecipeId) {
  spec picked = (old @book).recipe_to_pick(recipe)
  claim if succeeds { @choices.recipes.get(item) == picked }
  claim if succeeds {
    @is_picked(item, recipe) and changes_only(old self, self, item)
  }

  claim if fails Loop { items } {
    identical(self, old self) and would_loop(@choices.recipes, Pick { item, recipe: picked }, items)
  }

  var choices = @choices.value

  // allow(slow-guard): it only looks through one recipe's products, once for each pick.
  choices.choose(Pick { item, recipe: @book.recipe_to_pick(recipe) })
  @set_choices(choices)
}

pub fn Browser.gather(edit self, item: ItemId) {
  claim not @choices.recipes.has(item)
  claim @is_gathered(item) and changes_only(old self, self, item)

  var choices = @choices.value
  choices.gather(item)
  @set_choices(choices)
}

// The goal is the same, and so is the pick for every other item.
spec fn changes_only(before: Browser, after: Browser, item: ItemId) -> Bool {
  after.goal == before.goal and every other: ItemId {
    other == item or after.choices.recipes.get(other) == before.choices.recipes.get(other)
  }
}

fn Browser.set_choices(edit self, take choices: Choices) {
  @choices = Frozen.of(choices)
  @earlier_raw = if @totals is :counted(earlier) { Frozen.of(earlier.raw) } else { none }
  @totals = totals_for(@book.value, @choices.value, @goal)
}
