import ./helpers
import ./recipe_file

fn workshop() -> Browser { Browser.new(recipe_file.parse(helpers.workshop)) }

fn totaling(file: Str, name: Str) -> Browser {
  var browser = Browser.new(recipe_file.parse(file))
  browser.start_over_at(browser.item(name))
  browser
}

fn Browser.item(self, name: Str) -> ItemId { helpers.item_named(@book.value, name) }

fn Browser.pick_second(edit self, name: Str) {
  @pick(@item(name), @book.items[@item(name)].made_by[1])
}

fn Browser.bill(self) -> Text {
  match @totals {
    :counted(counted) => helpers.listed(@book.value, counted.raw)
    :too_many(item) => "too many {@book.name(item)}"
  }
}

fn Browser.summary(self) -> Text {
  :counted(totals) = @totals else return @bill()
  helpers.summary_of(@book.value, totals.value)
}

test "stepping keeps the goal, and stepping back restores the selection" {
  var browser = workshop()
  browser.here.made_by_row = 2
  browser.step_to(browser.item("Stick"))
  expect browser.here == Visit { item: browser.item("Stick") } and browser.bill() == "2 Log"
  browser.step_back()
  browser.step_back()
  expect browser.here == Visit { item: browser.item("Pickaxe"), made_by_row: 2 }
}

test "a pick changes the bill, and lasts when the goal changes" {
  var browser = workshop()
  browser.pick_second("Plank")
  expect browser.bill() == "1 Log, 2 Ore"
  browser.gather(browser.item("Saw"))
  browser.set_amount(3)
  browser.total_this_item()
  expect browser.bill() == "3 Log, 1 Saw"
  browser.start_over_at(browser.item("Stick"))
  expect browser.goal.count == 1 and browser.bill() == "1 Log, 1 Saw"
}

test "a refused pick changes nothing" {
  var browser = workshop()
  browser.start_over_at(browser.item("Saw"))
  before = browser
  expect browser.pick_second("Iron") fails choices.Loop { .. }
  expect browser == before
}

test "a total that's too large replaces the bill until the amount is lowered" {
  var browser = workshop()
  browser.set_amount(Int.max_value())
  expect browser.bill() == "too many Plank"
  browser.set_amount(1)
  expect browser.bill() == "2 Log"
}

test "a recipe is one step, however many products it's picked for" {
  var browser = totaling(helpers.steelworks, "Wall")
  furnace = RecipeId.at(browser.book.recipes, 0)
  expected = "2 Clay, 12 Coal, 6 Iron | Steel x6, Cement x2, Wall x1 | 2 Steel"
  browser.pick(browser.item("Slag"), furnace)
  expect browser.summary() == expected and browser.is_picked(browser.item("Steel"), furnace)
  browser.gather(browser.item("Steel"))
  expect browser.summary() == expected
}

test "a pick is kept by repeating its line with another product first" {
  (first, again, bill) =
    each(("5 Oil", "5 Oil", "5 Shale"), ("Coal + 5 Oil", "5 Oil + Coal", "1 Coal, 5 Shale"))
  file = "Tar + Fuel = {first}\nRoad = 3 Tar + Fuel\nFuel + Tar = {again}\nOil + 3 Tar = Shale"
  expect totaling(file, "Road").summary() == "{bill} | Oil x5, Tar x1, Road x1 | 13 Tar"
  expect totaling(file, "Fuel").bill() == bill
}

test "lines that differ in a count, a role or a label are two recipes" {
  other = each(
    "2 Fuel + Tar = Oil",
    "Fuel + Tar = 2 Oil",
    "Fuel + Tar = [Oil]",
    "Fuel + Tar = Oil @ Still",
  )
  browser = totaling("Tar + Fuel = Oil\n{other}", "Tar")
  expect not browser.is_picked(browser.item("Tar"), RecipeId.at(browser.book.recipes, 1))
}
