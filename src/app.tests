// Whole sessions. An editor types drawn runs of keys and keeps their own record of what they asked
// for, and the screen and the printed page have to agree with that record.
import random
import unicode
import extra/term_ui as ui
import ./book { Count, ItemId, Recipe, Stack }
import ./defaults
import ./helpers { down, escape, home }
import ./model { Job }
import ./view

const columns = 160

// A number chooses one of the book's recipes or items.
type Action =
  | pick(u8, product: u8)
  | gather(u8)
  | find_and_total(u8)
  | open_and_total(u8)
  | one_more
  | one_fewer
  | type_amount(Count)

type Editor {
  app: App,
  session: ui.Session,
  book: Book,
  picks: model.Picks,
  goal: Stack,
  // What the bill is for now, and was for before the last pick. Each is none if there's no bill.
  job: Job? = none,
  earlier: Job? = none,
}

fn Editor.new(book: Book) -> Editor {
  var picks = defaults.starting_choices(book).recipes
  for _, edit recipe in picks { recipe = model.earliest_alike(book.recipes, recipe) }
  Editor {
    app: App.new(book),
    session: ui.Session.new((columns, 24)),
    book,
    picks,
    goal: Stack { item: book.recipes[0].first_product().item, count: 1 },
  }
}

// Returns the screen.
fn Editor.press(edit self, keys: Str) -> Text {
  @session.send_keys(keys, uses_alt: false)
  @session.render((edit provider) => with ui.View = edit provider { view.show(edit @app) }).text()
}

fn Editor.act(edit self, action: Action) {
  match action {
    :pick(number, product) => @pick(number % @book.recipes.size, product)
    :gather(number) => {
      item = @item(number)
      _ = @press(@keys_to_pick(item, none))
      _ = @picks.swap_remove(item)
      @earlier = @job
    }
    :find_and_total(number) => @total(@item(number), "\r")
    :open_and_total(number) => @total(@item(number), "\tt")
    :one_more => @set_amount("+", @goal.count.checked_add(1))
    :one_fewer => @set_amount("-", @goal.count - 1)
    :type_amount(count) => @set_amount("n{count}\r", count)
  }
}

fn Editor.item(self, number: u8) -> ItemId { ItemId.at(@book.items, number % @book.items.size) }

// Opens the item, and moves down to the book's recipe at this position, or past them all.
fn Editor.keys_to_pick(self, item: ItemId, wanted: Size?) -> Text {
  listed = List
    .filled_by(@book.recipes.size, at => at)
    .filter(at => model.count_of(@book.recipes[at].products, item) > 0)
    .sorted_by(at => @book.recipes[at].products[0].item != item)
  var rows = 0
  for at in listed {
    if wanted == at { break }
    rows += @book.recipes[at].products.size + model.inputs(@book.recipes[at]).size
  }

  "/{@book.name(item)}\t{home}{down.repeat(rows)}\r"
}

fn Editor.pick(edit self, at: Size, product: u8) {
  recipe = model.earliest_alike(@book.recipes, @book.recipes[at])
  item = recipe.products[product % recipe.products.size].item
  screen = @press(@keys_to_pick(item, at))
  is_loop =
    model.inputs(recipe).any(input => input == item or model.depends_on(@picks, input, item))
  expect screen.contains("That recipe is refused") == is_loop
  if is_loop {
    @check_loop(screen, item, recipe)
    _ = @press(escape)
  } else {
    @picks[item] = recipe
    @earlier = @job
  }
}

// The links that are shown lead from the item back to it, and each of them is real.
fn Editor.check_loop(self, screen: Str, item: ItemId, refused: Recipe) {
  words = unicode.words(screen)
  var recipe = copy refused, last: ItemId? = none
  for at, word in words {
    if word != "needs" or words[at + 1] == "it." { continue }
    input = @named(words[at + 1])
    expect @named(words[at - 1]) == (last else item) and model.inputs(recipe).has(input)
    recipe = @picks.get(input) else refused
    last = input
  }

  expect last == item
}

fn Editor.named(self, name: Str) -> ItemId { helpers.item_named(@book, name) }

fn Editor.total(edit self, item: ItemId, keys: Str) {
  _ = @press("/{@book.name(item)}{keys}")
  if item != @goal.item {
    @goal = Stack { item, count: 1 }
    @earlier = none
  }
}

fn Editor.set_amount(edit self, keys: Str, amount: Int?) {
  _ = @press(keys)
  @goal.count = Count.of(amount else return) else return
  @earlier = none
}

fn Editor.items_by_name(self) -> List<ItemId> {
  items = List.filled_by(@book.items.size, at => ItemId.at(@book.items, at))
  items.sorted_by(item => @book.name(item))
}

fn Editor.counted(self, count: i128, item: ItemId) -> Text {
  "{Int(count).with_commas()} {@book.name(item)}"
}

// Only the order and the by-products that it counts on are taken from the program, and both are
// checked. With by-products, how good the order is gets checked in schedule.tests.
fn Editor.check_bill(edit self) {
  screen = @press("")
  expect screen.contains("Bill for {@counted(@goal.count, @goal.item)} ")
  shown = helpers.bill_text(screen, columns)
  @job = none
  :counted(totals) = @app.browser.totals else {
    item = @named(shown.trim_prefix("That takes more ").cut(' ').0)
    orders = model.all_orders(@picks, model.recipes_for(@picks, @goal.item))
    expect orders.any(
      order => Job { goal: @goal, picks: @picks, order }.obtained(item) > Int.max_value()
    )
    return
  }

  job = Job.following(@goal, @picks, totals.steps)
  expect job.has_the_right_steps() and job.counts_its_by_products()
  possible = job.other_orders()
  expect possible.has(job.order)
  if @book.recipes.all(recipe => recipe.products.size == 1) {
    expect job.is_best(possible) and job.is_thriftiest(possible)
  }

  expect shown == @bill(job)
  @job = job
}

fn Editor.gathered(self, job: Job) -> List<ItemId> {
  @items_by_name().filter(item => job.gathered(item) > 0)
}

fn Editor.raw_entry(self, job: Job, item: ItemId, count: i128) -> Text {
  is_used_up = job.order.any(recipe => recipe.ingredients.any(stack => stack.item == item))
  "{@counted(count, item)}{if is_used_up or item == job.goal.item { "" } else { " (tool)" }}"
}

fn Editor.leftover_entries(self, job: Job) -> List<Text> {
  @items_by_name().filter(item => job.left_over(item) > 0).map(item => {
    note = if job.order.any(recipe => model.count_of(recipe.tools, item) > 0) {
      " (tool)"
    } else {
      ""
    }

    "{@counted(job.left_over(item), item)}{note}"
  })
}

fn Editor.bill(self, job: Job) -> Text {
  earlier = @earlier else job
  var rows: List<Text> = ["Raw materials"]
  for item in @gathered(job) {
    rows.push(@raw_entry(job, item, job.gathered(item)))
    change = Int(job.gathered(item) - earlier.gathered(item))
    if change != 0 {
      rows.push("{if change > 0 { "+" } else { "" }}{change.with_commas()}")
    }
  }

  for item in @gathered(earlier) {
    saved = Int(earlier.gathered(item)).with_commas()
    if job.gathered(item) == 0 { rows.push("{@raw_entry(earlier, item, 0)} -{saved}") }
  }

  leftovers = @leftover_entries(job)
  if not leftovers.is_empty() { rows.push("Left over") }
  (rows + leftovers).join(" ")
}

// Prints the page, if there's a bill, and checks every line of it.
fn Editor.check_page(edit self) {
  _ = @press("wp")
  expect @session.has_quit() == (@job is not none)
  expect @app.page_to_print?.value == @job.map(job => @page(job))
}

fn Editor.page(self, job: Job) -> List<Text> {
  var lines: List<Text> = ["== {@counted(job.goal.count, job.goal.item)} =="]
  var listed = List<ItemId>()
  lines += @nested_list(job, edit listed, "*", job.goal.item, job.goal.count, is_tool: false)
  raw = @gathered(job).map(item => "* {@raw_entry(job, item, job.gathered(item))}")
  lines += section("Raw materials", raw)
  lines += section("Crafting order", job.order.map(recipe => @step(job, recipe)))
  lines + section("Left over", @leftover_entries(job).map(entry => "* {entry}"))
}

fn section(title: Str, lines: List<Text>) -> List<Text> {
  ["", "=== {title} ==="] + if lines.is_empty() { ["Nothing."] } else { lines }
}

fn Editor.nested_list(
  self,
  job: Job,
  edit listed: List<ItemId>,
  stars: Str,
  item: ItemId,
  count: i128,
  is_tool: Bool,
) -> List<Text> {
  var notes: List<Text> = if is_tool { ["tool"] } else { [] }, below = List<Text>()
  is_first = not listed.has(item)
  credits = job.by_products_used(item).map(((taken, giver)) => @credit(job, taken, giver))
  listed.push_unique(item)
  if not is_first {
    if job.recipe(item) is not none {
      notes.push("made above")
    } else if not credits.is_empty() {
      notes.push("see above")
    }
  } else if job.recipe(item) is some(recipe) {
    made = job.made(recipe, item)
    if made != count or not credits.is_empty() {
      notes.push("{Int(made).with_commas()} made in all")
    }

    if listed.first_where(other => job.recipe(other) == recipe) is some(other) and other != item {
      notes.push("made above with {@book.name(other)}")
    } else {
      for stack in recipe.ingredients {
        taken = job.batches(recipe) * stack.count
        below += @nested_list(job, edit listed, "{stars}*", stack.item, taken, is_tool: false)
      }

      for tool in recipe.tools {
        below += @nested_list(job, edit listed, "{stars}*", tool.item, tool.count, is_tool: true)
      }
    }
  }

  if is_first { notes += credits }
  note = if notes.is_empty() { "" } else { " ({notes.join(", ")})" }
  ["{stars} {@counted(count, item)}{note}"] + below
}

fn Editor.credit(self, job: Job, taken: i128, giver: Recipe) -> Text {
  making = job.picked_products(giver).filter(stack => job.is_wanted(stack.item))
  "{Int(taken).with_commas()} from making {making.map(stack => @book.name(stack.item)).join(" + ")}"
}

fn Editor.step(self, job: Job, recipe: Recipe) -> Text {
  batches = job.batches(recipe)
  taken = recipe.ingredients.map(stack => @counted(batches * stack.count, stack.item))
  tools = recipe.tools.map(tool => "{@counted(tool.count, tool.item).trim_prefix("1 ")}")
  products = recipe.products.map(stack => @counted(batches * stack.count, stack.item))
  "# {products.join(" + ")}"
    + (if taken.is_empty() { "" } else { " from {taken.join(" + ")}" })
    + (if tools.is_empty() { "" } else { ", using {tools.join(" + ")}" })
    + " ({Int(batches).with_commas()} {if batches == 1 { "batch" } else { "batches" }})"
}

type Lines = List<helpers.Line> where 1 <= it.size <= 12
type LinesWithExtras = List<(helpers.Line, helpers.Extras)> where 1 <= it.size <= 12
type Actions = List<Action> where it.size <= 12

test "the bill and the page follow any run of actions" (lines: Lines, actions: Actions) {
  check_session(helpers.book_of(lines), actions)
}

test "the bill and the page follow the actions when recipes have several products" (
  lines: LinesWithExtras,
  actions: Actions,
) {
  check_session(helpers.book_with_extras(lines), actions)
}

test "the bill and the page follow the actions when each line is repeated in another order" (
  lines: LinesWithExtras,
  actions: Actions,
  seed: u64,
) {
  var book = helpers.book_with_extras(lines), rng = random.new(seed)
  for line in copy book.recipes {
    var repeated = copy line
    rng.shuffle(edit repeated.products)
    rng.shuffle(edit repeated.ingredients)
    rng.shuffle(edit repeated.tools)
    book.add_recipe(repeated)
  }

  total_each = List.filled_by(book.items.size, at => Action.find_and_total(u8(at)))
  check_session(book, total_each + actions)
}

fn check_session(book: Book, actions: [Action]) {
  var editor = Editor.new(book)
  _ = editor.press(escape)
  editor.check_bill()
  for action in actions {
    editor.act(action)
    editor.check_bill()
  }

  editor.check_page()
}
