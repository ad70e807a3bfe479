import ./helpers
import ./recipe_file

fn workshop() -> Browser { Browser.new(recipe_file.parse(helpers.workshop)) }

fn Browser.item(self, name: Str) -> ItemId { @book.find(name) else panic("there's no {name}") }

fn Browser.pick_second(edit self, name: Str) {
  @pick(@item(name), @book.items[@item(name)].made_by[1])
}

fn Browser.bill(self) -> Text {
  match @totals {
    :counted(counted) =>
      counted.raw.map(entry => "{entry.count} {@book.name(entry.item)}").join(", ")
    :too_many(item) => "too many {@book.name(item)}"
  }
}

test "stepping keeps the goal, and stepping back restores the selection" {
  var browser = workshop()
  browser.here.made_by_row = 2
  browser.step_to(browser.item("Stick"))
  expect browser.here == Visit { item: browser.item("Stick") } and browser.bill() == "2 Log"
  browser.step_back()
  browser.step_back()
  expect browser.here == Visit { item: browser.item("Pickaxe"), made_by_row: 2 }
}

test "a pick changes the bill, and lasts when the goal changes" {
  var browser = workshop()
  browser.pick_second("Plank")
  expect browser.bill() == "1 Log, 2 Ore"
  browser.gather(browser.item("Saw"))
  browser.set_amount(3)
  browser.total_this_item()
  expect browser.bill() == "3 Log, 1 Saw"
  browser.start_over_at(browser.item("Stick"))
  expect browser.goal.count == 1 and browser.bill() == "1 Log, 1 Saw"
}

test "a refused pick changes nothing" {
  var browser = workshop()
  browser.start_over_at(browser.item("Saw"))
  before = browser
  expect browser.pick_second("Iron") fails choices.Loop { .. }
  expect browser == before
}

test "a total that's too large replaces the bill until the amount is lowered" {
  var browser = workshop()
  browser.set_amount(Int.max_value())
  expect browser.bill() == "too many Plank"
  browser.set_amount(1)
  expect browser.bill() == "2 Log"
}
