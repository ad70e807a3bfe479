import ./helpers

// The page for the file's first item.
fn page_for(text: Str, count: book.Count) -> Text {
  request = helpers.Request.new(text, count)
  page(request.book, request.totals()).join("\n")
}

test "a page has the nested list, the bill, the order and the leftovers" {
  recipes = """
    Pickaxe = 3 Plank + 2 Stick @ Workbench
    4 Stick = 2 Plank + [Saw]
    6 Plank = Log + [Saw]
    Saw = 2 Iron
    """
  expect page_for(recipes, 3) == """
    == 3 Pickaxe ==
    * 3 Pickaxe
    ** 9 Plank (18 made in all)
    *** 3 Log
    *** 1 Saw (tool)
    **** 2 Iron
    ** 6 Stick (8 made in all)
    *** 4 Plank (made above)
    *** 1 Saw (tool, made above)

    === Raw materials ===
    * 2 Iron
    * 3 Log

    === Crafting order ===
    # 1 Saw from 2 Iron (1 batch)
    # 18 Plank from 3 Log, using Saw (3 batches)
    # 8 Stick from 4 Plank, using Saw (2 batches)
    # 3 Pickaxe from 9 Plank + 6 Stick, at Workbench (3 batches)

    === Left over ===
    * 5 Plank
    * 1 Saw (tool)
    * 2 Stick
    """
}

test "a raw material has nothing to craft and nothing left over" {
  text = page_for("raw: Sand\nGlass = Sand", 1200)
  expect text.contains("=== Raw materials ===\n* 1,200 Sand\n")
  expect text.ends_with("=== Crafting order ===\nNothing.\n\n=== Left over ===\nNothing.")
}

test "a recipe may need only a tool" {
  expect page_for("Water = [Well]", 1000).contains("# 1,000 Water, using Well (1,000 batches)")
}

test "a tool's count is in the nested list and the order" {
  expect page_for(helpers.library, 1) == """
    == 1 Tome ==
    * 1 Tome
    ** 1 Book
    ** 3 Lapis
    ** 15 Bookshelf (tool)
    *** 90 Plank (92 made in all)
    **** 23 Log
    *** 45 Book
    ** 1 Table (tool)

    === Raw materials ===
    * 46 Book
    * 3 Lapis
    * 23 Log
    * 1 Table (tool)

    === Crafting order ===
    # 92 Plank from 23 Log (23 batches)
    # 15 Bookshelf from 90 Plank + 45 Book (15 batches)
    # 1 Tome from 1 Book + 3 Lapis, using 15 Bookshelf + Table (1 batch)

    === Left over ===
    * 15 Bookshelf (tool)
    * 2 Plank
    * 1 Table (tool)
    """
  expect page_for("Beam = [1000 Mirror]", 2).contains("# 2 Beam, using 1,000 Mirror (2 batches)")
}

test "a tool whose name starts with a number looks counted, unless it has a hyphen" {
  (tool, shown) = each((`"3 Way Valve"`, "3 Way Valve"), ("3-Way Valve", "3-Way Valve"))
  expect page_for("Pump = [{tool}]", 1).contains("# 1 Pump, using {shown} (1 batch)")
}

test "a count of 1 or a repeated tool changes nothing on the page" {
  expect page_for("Plank = Log + {each("[1 Saw]", "[Saw] + [1 Saw]")}", 1)
    == page_for("Plank = Log + [Saw]", 1)
  expect page_for("Wand = Stick + [8 Pedestal] + [8 pedestal]\n3 Pedestal = 5 Marble", 1)
    == page_for("Wand = Stick + [8 Pedestal]\n3 Pedestal = 5 Marble", 1)
}

test "names aren't read as markup" {
  expect escaped("Tinker's iron_bar") == "Tinker's iron_bar"
  expect escaped(`{a|b} ''c'' ~~~`) == "&#123;a&#124;b&#125; '&#39;c'&#39; ~&#126;&#126;"
  expect not page_for(`"<a>" = "<b>" + ["<i>"] @ <u>`, 1).has('<')
}

const dusts = "2 Iron Dust + Gold Dust = Iron Ore\n2 Gold Dust = Gold Ore + [Mill]\nMill = 8 Stone"

test "a page names every product, and says what's taken from by-products" {
  expect page_for("Alloy = 5 Gold Dust + 3 Iron Dust\n{dusts}", 1) == """
    == 1 Alloy ==
    * 1 Alloy
    ** 5 Gold Dust (4 made in all, 2 from making Iron Dust)
    *** 2 Gold Ore
    *** 1 Mill (tool)
    **** 8 Stone
    ** 3 Iron Dust (4 made in all)
    *** 2 Iron Ore

    === Raw materials ===
    * 2 Gold Ore
    * 2 Iron Ore
    * 8 Stone

    === Crafting order ===
    # 1 Mill from 8 Stone (1 batch)
    # 4 Gold Dust from 2 Gold Ore, using Mill (2 batches)
    # 4 Iron Dust + 2 Gold Dust from 2 Iron Ore (2 batches)
    # 1 Alloy from 5 Gold Dust + 3 Iron Dust (1 batch)

    === Left over ===
    * 1 Gold Dust
    * 1 Iron Dust
    * 1 Mill (tool)
    """
}

test "a step that's dropped leaves nothing on the page" {
  expect page_for("Alloy = 2 Gold Dust + 3 Iron Dust\n{dusts}", 1) == """
    == 1 Alloy ==
    * 1 Alloy
    ** 2 Gold Dust (2 from making Iron Dust)
    ** 3 Iron Dust (4 made in all)
    *** 2 Iron Ore

    === Raw materials ===
    * 2 Iron Ore

    === Crafting order ===
    # 4 Iron Dust + 2 Gold Dust from 2 Iron Ore (2 batches)
    # 1 Alloy from 2 Gold Dust + 3 Iron Dust (1 batch)

    === Left over ===
    * 1 Iron Dust
    """
}

test "an item's first line has the by-products for all of its uses" {
  recipes = "Wall = Slag + Cement + 2 Steel + 5 \"<b>\"\nCement = 3 Slag\nSteel + Slag = Iron\n\"<b>\" + Slag = Tin"
  text = page_for(recipes, 1)
  expect text.contains("** 1 Slag (2 from making Steel, 2 from making &#60;b&#62;)\n")
  expect text.contains("*** 3 Slag (see above)\n")
}

test "a by-product isn't said to be a tool that had to be gathered anyway" {
  camp = "Camp = Gravel + [Flint]\nGravel + Flint = Stone"
  expect page_for(camp, 1).contains("1 Flint (tool, 1 from making Gravel)")
  expect not page_for("{camp} + [Flint]", 1).contains("from making")
}

test "a recipe with several products is shown as its earliest line has it" {
  lines = "Tar + Fuel = Coal + 5 Oil + [Vat] + [Pump]\nFuel + Tar = 5 Oil + Coal + [Pump] + [Vat]"
  expect page_for("Trip = Fuel\n{lines}", 1)
    .contains("\n# 1 Tar + 1 Fuel from 1 Coal + 5 Oil, using Vat + Pump (1 batch)\n")
}
