// A Session runs the view with no terminal.
import ./helpers { backspace, down, escape, left, right }
import ./recipe_file

const usual_columns = 80

fn opened(file: Str) -> App {
  App { browser: Browser.new(recipe_file.parse(file)), mode: :browsing }
}

fn render(edit session: ui.Session, edit app: App) -> tui.Frame {
  session.render((edit provider) => with ui.View = edit provider { show(edit app) })
}

fn frame_after(keys: Str, file: Str = helpers.workshop) -> tui.Frame {
  var app = opened(file), session = ui.Session.new((usual_columns, 24))
  session.send_keys(keys, uses_alt: false)
  render(edit session, edit app)
}

fn screen_after(keys: Str, file: Str = helpers.workshop) -> Text { frame_after(keys, file).text() }

fn bill_after(keys: Str, file: Str = helpers.workshop) -> Text {
  helpers.bill_text(screen_after(keys, file), usual_columns)
}

test "Enter steps down into an ingredient, and Left steps back" {
  screen = screen_after("{down}\r")
  expect screen.contains("Pickaxe › Plank")
  expect screen.contains("● Make 4")
    and screen.contains("○ Make 6")
    and screen.contains("Saw (tool)")
  expect ui.highlighted_text(frame_after("{down}\r{left}")).contains("3 Plank  2 recipes")
}

test "Right steps down and keeps the bill, and Backspace steps back" {
  screen = screen_after("{down}{right}", helpers.chest)
  expect screen.contains("Chest › Plank") and screen.contains("Bill for 1 Chest")
  expect screen_after("{down}{right}{backspace}", helpers.chest)
    == screen_after(down, helpers.chest)
}

test "Enter in the lower list steps up into what the item makes" {
  expect screen_after("{down}\r").contains("● 1 Pickaxe  takes 3 at Workbench")
  expect screen_after("{down}\r\t{down}\r").contains("What makes Stick")
}

test "Enter picks a recipe, or gathering" {
  expect screen_after("{down}\r{down}{down}\r").contains("● Make 6")
  expect screen_after("{down.repeat(3)}\r").contains("● Gather it")
}

test "a pick that makes a loop is refused, with the loop" {
  keys = "{down}\r{down.repeat(4)}\r{down}\r{down}{down}\r"
  screen = screen_after(keys)
  expect screen.contains("Iron would depend on itself")
  expect screen.contains("Iron needs Saw") and screen.contains("Saw needs Iron")
  expect ui.highlighted_text(frame_after("{keys}{escape}")).contains("○ Make 1")
}

test "the bill shows what a pick further down has changed" {
  expect bill_after("") == "Raw materials 2 Log Left over 3 Plank 2 Stick"
  sawn = "{down}\r{down}{down}\r"
  expect bill_after(sawn)
    == "Raw materials 1 Log -1 2 Ore +2 Left over 1 Plank 1 Saw (tool) 2 Stick"
  expect bill_after("{sawn}{down.repeat(3)}\r")
    == "Raw materials 5 Plank +5 0 Log -1 0 Ore -2 Left over 2 Stick"
}

test "a tool's count is in both lists if it's above 1" {
  screen = screen_after("", helpers.library)
  expect screen.contains("    15 Bookshelf (tool)") and screen.contains("    Table (tool)")
  expect screen_after("{down.repeat(3)}\r", helpers.library).contains("● 1 Tome  15 as a tool")
  expect screen_after("{down.repeat(4)}\r", helpers.library).contains("● 1 Tome  as a tool")
}

test "a tool that's gathered has its count on the bill" {
  expect bill_after("/bookshelf\t{down.repeat(3)}\r", helpers.library).starts_with(
    "Raw materials 1 Book -45 15 Bookshelf (tool) +15 3 Lapis 1 Table (tool) 0 Log -23 Left"
  )
}

test "an item on the bill can be opened, and t totals it" {
  keys = "\t\t{down.repeat(3)}\r"
  expect ui.highlighted_text(frame_after(keys)).contains("Make 4")
  expect screen_after(keys).contains("Bill for 1 Pickaxe")
  expect bill_after("{keys}t") == "Raw materials 1 Log Left over 3 Plank"
}

test "the amount is stepped or typed, and is never below 1" {
  expect screen_after("--+++-").contains("Bill for 3 Pickaxe")
  expect bill_after("n1000\r") == "Raw materials 1,000 Log"
  keys = "n{each("0", "q", "-1", "9223372036854775808")}\r"
  expect screen_after(keys).contains("Type a whole number")
  expect screen_after("{keys}{escape}") == screen_after("")
}

test "a total that's too large says so" {
  expect bill_after("n{Int.max_value()}\r+")
    .starts_with("That takes more Plank than can be counted.")
}

test "an item that's found is opened and totaled" {
  screen = screen_after("/s{down}\r")
  expect screen.contains("What makes Stick") and screen.contains("Bill for 1 Stick")
  expect ui.highlighted_text(frame_after("\t/s{down}a\r")).contains("Make 1")
}

test "Tab opens an item that's found, and keeps the bill" {
  screen = screen_after("+/saw\t")
  expect screen.contains("What makes Saw") and screen.contains("Bill for 2 Pickaxe")
}

test "a search that finds nothing stays open" {
  expect screen_after("/q\r\t").contains("0 of 7 items")
  expect screen_after("/q{escape}") == screen_after("")
}

test "the wiki's page follows the picks and the amount" {
  screen = screen_after("w{escape}{down}\r{down}{down}\r+w")
  expect screen.contains("== 2 Pickaxe ==") and screen.contains("# 12 Plank from 2 Log, using Saw")
}

test "Left closes the preview" {
  expect screen_after("w", helpers.chest).contains("== 1 Chest ==")
  expect screen_after("w{left}", helpers.chest) == screen_after("", helpers.chest)
}

test "there's no page for a total that's too large" {
  expect not screen_after("n{Int.max_value()}\rw").contains("wiki")
}

test "the help fits in 80 columns, and lists Tab and Enter" {
  expect screen_after("{down}\r").lines()[23]
    == "tab next list  enter pick  left back  / find  t total  n amount  w wiki  q quit"
  expect screen_after("/").lines()[23].starts_with("enter open and total  tab open")
}

test "what makes an item begins with the recipes that name it first" {
  screen = screen_after("/bucket\r", helpers.bakery)
  rows = screen.lines()[2..9].map(line => line.char_list()[1..39].map(char => "{char}").join(""))
  expect rows.map(row => unicode.words(row).join(" ")).join(", ")
    == "● Make 1, 3 Iron raw, ○ Make 3, 3 Milk Bucket, 1 Egg raw, also gives 1 Cake, ○ Gather it"
  expect screen_after("/bucket\r{down.repeat(5)}\r", helpers.bakery).contains("Bucket › Cake")
}

test "lines that are one recipe are each listed, and each marked as picked" {
  screen = screen_after("/fuel\r", "Tar + Fuel = 5 Oil\nFuel + Tar = 5 Oil")
  expect screen.contains("What makes Fuel") and screen.count("● Make 1") == 2
}

test "a returned container can't be made by the recipe that returns it" {
  keys = "/bucket\t{down}{down}"
  screen = screen_after("{keys}\r", helpers.bakery)
  expect screen.contains("Bucket needs Milk Bucket") and screen.contains("Milk Bucket needs Bucket")
  expect screen_after("{keys}\r{escape}", helpers.bakery) == screen_after(keys, helpers.bakery)
}

test "what an item makes has every product, and each can be stepped into" {
  screen = screen_after("/coal\r", helpers.steelworks)
  expect screen.contains("● 1 Steel  takes 2") and screen.contains("○ 1 Slag  takes 2")
  expect screen_after("/coal\r\t\r", helpers.steelworks).contains("What makes Steel")
  expect screen_after("/coal\r\t{down}\r", helpers.steelworks).contains("What makes Slag")
}

test "a step that's picked for two products has its inputs listed once" {
  keys = "/wall\r/slag\t\r"
  screen = screen_after("{keys}w", helpers.steelworks)
  expect screen.contains("** 4 Steel (6 made in all, made above with Slag)")
  expect screen.count("** 12 Coal") == 1
  expect screen_after("{keys}/steel\t{down.repeat(4)}\rw", helpers.steelworks)
    .contains("** 4 Steel (4 from making Slag)")
}

type Side = Int where 1 <= it <= 100

test "no keys make it panic, on a screen of any size" (picks: List<u8>, columns: Side, rows: Side) {
  var app = opened(each(helpers.workshop, helpers.bakery))
  var session = ui.Session.new((columns, rows))
  _ = render(edit session, edit app)
  for pick in picks.first_items(40) {
    events = session.active_events()
    session.send_event(events[pick % events.size])
    _ = render(edit session, edit app)
  }
}
