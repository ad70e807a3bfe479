import random
import ./helpers
import ./model
import ./packs
import ./recipe_file

// Returns the numbers of the recipes that are chosen, counting from 1.
fn chosen(text: Str) -> List<Int> {
  parsed = recipe_file.parse(text)
  starting = starting_choices(parsed).recipes.values()
  List
    .filled_by(parsed.recipes.size, at => at + 1)
    .filter(number => starting.has(parsed.recipes[number - 1]))
}

test "an item starts with its first recipe, even if another is shorter" {
  expect chosen("Gear = Plate\nGear = Wood\nPlate = Ingot\nIngot = Ore") == [1, 3, 4]
}

test "unpacking a block gives way to a recipe that reaches raw materials" {
  expect chosen("9 Ingot = Block\nBlock = 9 Ingot\nIngot = Ore") == [2, 3]
}

test "a machine isn't used to make its own parts" {
  expect chosen("2 Ingot = Ore + [Mill]\nIngot = Ore\nMill = 8 Ingot") == [2, 3]
}

test "in a loop with no way in, the smallest unit is gathered" {
  expect chosen("Block = 9 Gem\n9 Gem = Block") == [1]
  expect chosen("16 Drill = Gem\n9 Gem = Block\nBlock = 9 Gem") == [1, 3]
}

test "a loop that can be entered from another loop isn't broken" {
  expect chosen("16 Bit = Bar\nBar = 16 Bit\nBar = Gem\n9 Gem = Block\nBlock = 9 Gem") == [1, 3, 5]
}

test "of two gathered items that could each be made from the other, the smaller unit stays" {
  loops =
    "9 Gem = Block\nBlock = 9 Gem\n4 Dust = Pile\nPile = 4 Dust\n2 Sand = Glass\nGlass = 2 Sand"
  ties = "Block = Dust + Sand\nPile = Gem + Sand\nSand = Glass + Gem"
  expect chosen("{loops}\n{ties}") == [2, 3, 6, 8]
}

test "a recipe that isn't picked doesn't make the bill start from a recycled material" {
  file = """
    Pickaxe = 3 Ingot
    Ingot = 9 Nugget
    9 Nugget = Ingot
    Ingot = Ore + [Furnace]
    Furnace = 8 Cobblestone
    Stone = Cobblestone
    Cobblestone = Stone
    {each("", "Cobblestone = Stone + [Pickaxe]")}
    """
  expect helpers.planned(file)
    == "8 Cobblestone, 3 Ore | Furnace x1, Ingot x3, Pickaxe x1 | 1 Furnace"
}

test "a machine's own product is gathered, unless the machine comes first or is marked raw" {
  (file, bill) = each(
    ("Plate = Ingot + [Press]\nPress = 4 Plate", "1 Plate"),
    ("Press = 4 Plate\nPlate = Ingot + [Press]", "1 Ingot, 1 Press"),
    ("Plate = Ingot + [Press]\nPress = 4 Plate\nraw: Press", "1 Ingot, 1 Press"),
  )
  var request = helpers.Request.new(file)
  request.total("Plate")
  expect request.summary().starts_with("{bill} |")
}

test "an item that's marked as raw is gathered" {
  expect chosen("Block = 9 Gem\n9 Gem = Block\nraw: Block") == [2]
  expect chosen("Sand = Stone\nraw: Sand").is_empty()
}

test "a recipe is a starting pick only for its first product" {
  parsed = recipe_file.parse("Steel + Slag + Ash = Iron\nAsh = Log")
  starting = starting_choices(parsed).recipes
  expect starting.map((item, recipe) => "{parsed.name(item)} {recipe.products.size}").sorted()
    == ["Ash 1", "Steel 3"]
}

// Checks each recipe that was passed over with the proved search in Choices.
fn check_passed_over(generated: Book) {
  var starting = starting_choices(generated)
  for id: ItemId, item in generated.items {
    if item.is_marked_raw { continue }
    for recipe in item.made_by {
      if starting.recipes.get(id) == generated.recipe_to_pick(recipe) { break }
      expect starting.choose(Pick {
        item: id,
        recipe: generated.recipes[recipe],
      }) fails choices.Loop { .. }
    }
  }
}

test "a recipe is only passed over if it would make a loop" (lines: List<helpers.Line>) {
  check_passed_over(helpers.book_of(lines))
}

test "a recipe is only passed over if it would make a loop, however long" (seed: u64) {
  var rng = random.new(seed), text = ""
  for _ in 0..120 {
    text.add("I{rng.below(50)} = I{rng.below(60)} + [I{rng.below(90)}]\n")
  }

  check_passed_over(recipe_file.parse(text))
}

test "no item starts as gathered that the others could make, unless it's marked raw" (seed: u64) {
  var rng = random.new(seed)
  for _ in 0..10 {
    text = packs.recycling_loops(edit rng)
    parsed = recipe_file.parse(text)
    starting = starting_choices(parsed).recipes
    items = List.filled_by(parsed.items.size, at => ItemId.at(parsed.items, at))
    gathered = items.filter(item => not starting.has(item))
    expect items.all(item => gathered.has(item) or not parsed.items[item].is_marked_raw)
    for item in gathered.filter(item => not parsed.items[item].is_marked_raw) {
      others = Set.of(gathered.filter(other => other != item))
      if model.can_be_made(parsed.recipes, others).has(item) {
        panic("{parsed.name(item)} needn't be gathered in:\n{text}")
      }
    }

    check_passed_over(parsed)
  }
}
