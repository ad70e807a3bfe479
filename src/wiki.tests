import ./defaults
import ./recipe_file

// The page for the file's first item.
fn page_for(text: Str, count: book.Count) -> Text {
  parsed = recipe_file.parse(text)
  goal = book.Stack { item: ItemId.at(parsed.items, 0), count }
  page(parsed, Breakdown.new(parsed, defaults.starting_choices(parsed), goal)).join("\n")
}

test "a page has the nested list, the bill, the order and the leftovers" {
  recipes = """
    Pickaxe = 3 Plank + 2 Stick @ Workbench
    4 Stick = 2 Plank + [Saw]
    6 Plank = Log + [Saw]
    Saw = 2 Iron
    """
  expect page_for(recipes, 3) == """
    == 3 Pickaxe ==
    * 3 Pickaxe
    ** 9 Plank (18 made in all)
    *** 3 Log
    *** 1 Saw (tool)
    **** 2 Iron
    ** 6 Stick (8 made in all)
    *** 4 Plank (made above)
    *** 1 Saw (tool, made above)

    === Raw materials ===
    * 2 Iron
    * 3 Log

    === Crafting order ===
    # 1 Saw from 2 Iron (1 batch)
    # 18 Plank from 3 Log, using Saw (3 batches)
    # 8 Stick from 4 Plank, using Saw (2 batches)
    # 3 Pickaxe from 9 Plank + 6 Stick, at Workbench (3 batches)

    === Left over ===
    * 5 Plank
    * 1 Saw (tool)
    * 2 Stick
    """
}

test "a raw material has nothing to craft and nothing left over" {
  text = page_for("raw: Sand\nGlass = Sand", 1200)
  expect text.contains("=== Raw materials ===\n* 1,200 Sand\n")
  expect text.ends_with("=== Crafting order ===\nNothing.\n\n=== Left over ===\nNothing.")
}

test "a recipe may need only a tool" {
  expect page_for("Water = [Well]", 1000).contains("# 1,000 Water, using Well (1,000 batches)")
}

test "names aren't read as markup" {
  expect escaped("Tinker's iron_bar") == "Tinker's iron_bar"
  expect escaped(`{a|b} ''c'' ~~~`) == "&#123;a&#124;b&#125; '&#39;c'&#39; ~&#126;&#126;"
  expect not page_for("<a> = <b> + [<i>] @ <u>", 1).has('<')
}
