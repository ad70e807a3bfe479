import ./defaults
import ./helpers { planned }
import ./recipe_file

test "recipes run in whole batches" {
  expect planned("4 Plank = Log", 4) == "1 Log | Plank x1 | "
  expect planned("4 Plank = Log", 5) == "2 Log | Plank x2 | 3 Plank"
}

test "one branch uses what another leaves over" {
  expect planned("Shovel = Plank + 2 Stick\n4 Stick = 2 Plank\n4 Plank = Log")
    == "1 Log | Plank x1, Stick x1, Shovel x1 | 1 Plank, 2 Stick"
}

test "a tool is needed once, for every batch and every recipe" {
  recipes = "Gear = 4 Plate + [Hammer]\nPlate = Iron + [Hammer]"
  expect planned(recipes, 2) == "1 Hammer, 8 Iron | Plate x8, Gear x2 | 1 Hammer"
  expect planned(recipes + "\nHammer = 5 Iron", 2)
    == "13 Iron | Hammer x1, Plate x8, Gear x2 | 1 Hammer"
}

test "a tool's whole count is made, and is left over" {
  expect planned(helpers.library)
    == "46 Book, 3 Lapis, 23 Log, 1 Table | Plank x23, Bookshelf x15, Tome x1 | 15 Bookshelf, 2 Plank, 1 Table"
  expect planned("Wand = Stick + [8 Pedestal]\n3 Pedestal = 5 Marble")
    == "15 Marble, 1 Stick | Pedestal x3, Wand x1 | 9 Pedestal"
}

test "a tool's largest count serves every batch and every recipe" {
  (first, second) = each((2, 5), (5, 2), (5, 5))
  expect planned("Gear = Plate + [{second} Vise]\nPlate = Iron + [{first} Vise]", 9)
    == "9 Iron, 5 Vise | Plate x9, Gear x9 | 5 Vise"
}

test "a tool's count is on top of what its own step uses up, but not what later ones do" {
  expect planned("Scrap = Vise + [5 Vise]", 3) == "8 Vise | Scrap x3 | 5 Vise"
  expect planned("Rig = Plate + 3 Vise\nPlate = [5 Vise]") == "5 Vise | Plate x1, Rig x1 | 2 Vise"
}

test "by-products make up part of a tool's count" {
  expect planned("Camp = 2 Gravel + [5 Flint]\nGravel + Flint = Stone")
    == "3 Flint, 2 Stone | Gravel x2, Camp x1 | 5 Flint"
}

test "a tool's count may be huge, and a total that it makes too large is refused" {
  recipes = "Beam = Lens + [COUNT Mirror]\nMirror = 2 Glass"
  expect planned(recipes.replace("COUNT", "1000000000000"))
    .starts_with("2000000000000 Glass, 1 Lens |")
  largest = recipes.replace("COUNT", "9223372036854775807")
  expect planned(largest) fails TooMany { item }
    and recipe_file.parse(largest).name(item) == "Glass"
}

test "a tool can be used up once its work is done" {
  expect planned("Kiln = Oven + 5 Brick\nBrick = Clay + [Oven]\nOven = 8 Stone")
    == "5 Clay, 8 Stone | Oven x1, Brick x5, Kiln x1 | "
}

test "a tool does its work before it's used up, whichever is listed first" {
  parts = each("Kiln + Brick", "Brick + Kiln")
  expect planned("Plant = {parts}\nKiln = Oven\nBrick = Clay + [Oven]")
    == "1 Clay, 1 Oven | Brick x1, Kiln x1, Plant x1 | "
}

test "of two steps that use up a tool, the one that can wait does" {
  parts = each("Kiln + Cart + Pie", "Cart + Kiln + Pie", "Pie + Kiln + Cart")
  expect planned("Feast = {parts}\nCart = Oven\n2 Kiln = Oven\nPie = Kiln + [Oven]")
    == "2 Oven | Kiln x1, Pie x1, Cart x1, Feast x1 | "
}

test "when two tools each use the other up, only one is replaced" {
  expect planned("Set = Pin + Rod\nPin = Saw + [File]\nRod = File + [Saw]")
    == "1 File, 2 Saw | Pin x1, Rod x1, Set x1 | 1 Saw"
}

test "a tool isn't replaced to save one that its batch has to spare" {
  parts = each("Pin + Rod", "Rod + Pin")
  tools = "2 File = Iron\nSaw = Diamond"
  expect planned("Set = {parts}\nPin = Saw + [File]\nRod = File + [Saw]\n{tools}")
    .starts_with("1 Diamond, 1 Iron |")
}

test "of two rivals, a tool that's made from the other is saved, or else the one nearest the goal" {
  rivals = "Pin = Saw + [File]\nRod = File + [Saw]"
  expect planned("Set = {each("Pin + Rod", "Rod + Pin")}\n{rivals}\nSaw = File")
    .ends_with("| 1 File")
  expect planned("Set = Pin + Box\nBox = Rod\n{rivals}\nSaw = Ore\nFile = Ore").ends_with("| 1 Saw")
  expect planned("Set = Box + Rod\nBox = Pin\n{rivals}\nSaw = Ore\nFile = Ore")
    .ends_with("| 1 File")
}

test "a tool that's used up while it's still needed is replaced" {
  expect planned("Pie = Kiln + [Oven]\nKiln = Oven") == "2 Oven | Kiln x1, Pie x1 | 1 Oven"
  expect planned("Scrap = Hammer + [Hammer]", 3) == "4 Hammer | Scrap x3 | 1 Hammer"
}

test "as many steps wait for a tool as it takes to use up its count" {
  parts = each("Tome + Desk + Shop", "Desk + Tome + Shop", "Desk + Shop + Tome")
  shown = planned("Hall = {parts}\nTome = [15 Shelf]\nDesk = 2 Shelf\nShop = 3 Shelf", 3)
  expect shown.starts_with("15 Shelf | Tome x3,") and shown.ends_with("| ")
}

test "a step that uses up a tool and needs a few can wait for one that needs more" {
  parts = each("Tome + Desk", "Desk + Tome")
  expect planned("Hall = {parts}\nTome = [15 Shelf]\nDesk = 10 Shelf + [2 Shelf]")
    == "15 Shelf | Tome x1, Desk x1, Hall x1 | 5 Shelf"
}

test "a tool isn't replaced to save part of a batch of another" {
  rivals = "Pin = Saw + [8 File]\nRod = File + [Saw]\n3 File = Iron"
  expect planned("Set = {each("Pin + Rod", "Rod + Pin")}\n{rivals}").starts_with("3 Iron, 1 Saw |")
}

test "a by-product serves later steps, and the rest is left over" {
  expect planned("Steel + Slag + 2 slag = Iron\nraw: Slag") == "1 Iron | Steel x1 | 3 Slag"
  expect planned("Wall = 4 Steel + 6 Slag\nSteel + Slag = Iron")
    == "4 Iron, 2 Slag | Steel x4, Wall x1 | "
  expect planned("Wall = 4 Steel + 5 Slag\nSteel + Slag = Iron\n2 Slag = Rock")
    == "4 Iron, 1 Rock | Steel x4, Slag x1, Wall x1 | 1 Slag"
}

test "a by-product can't serve its own step" {
  expect planned("Wheat + 2 Seed = Seed + Water", 5) == "5 Seed, 5 Water | Wheat x5 | 10 Seed"
}

test "a step is dropped if by-products cover it" {
  expect planned("Wall = 4 Steel + 3 Slag\nSteel + Slag = Iron\nSlag = Rock + [Mill]\nMill = Rock")
    == "4 Iron | Steel x4, Wall x1 | 1 Slag"
}

test "of two steps that could use each other's by-products, the one that's listed first does" {
  rivals = "Soap + Acid = Lye\nDye + Lye = Acid"
  expect planned("Kit = Soap + Dye\n{rivals}") == "1 Acid | Dye x1, Soap x1, Kit x1 | 1 Acid"
  expect planned("Kit = Dye + Soap\n{rivals}") == "1 Lye | Soap x1, Dye x1, Kit x1 | 1 Lye"
}

test "a by-product goes before saving a tool, but only if there's no room for both" {
  parts = "Kiln + Ash = Oven\nBrick = Ash + [Oven]\nCart = Oven"
  expect planned("Plant = Brick + Kiln\n{parts}") == "2 Oven | Kiln x1, Brick x1, Plant x1 | 1 Oven"
  expect planned("Plant = {each("Cart + Brick + Kiln", "Kiln + Brick + Cart")}\n{parts}")
    == "2 Oven | Kiln x1, Brick x1, Cart x1, Plant x1 | "
}

test "a tool isn't replaced to save one that a by-product has to spare" {
  rivals = "Pin = Saw + [File]\nRod = File + [Saw]\nNail + 2 File = Scrap"
  expect planned("Set = {each("Pin + Rod", "Rod + Pin")} + Nail\n{rivals}")
    .starts_with("1 Saw, 1 Scrap |")
}

test "nor to save one that a step which needs it gives to spare" {
  rivals = "Pin = Saw + [File]\nRod = File + [Saw]\nNail + 2 File = Scrap + [File]"
  expect planned("Set = {each("Pin + Rod", "Rod + Pin")} + Nail\n{rivals}")
    == "1 File, 1 Saw, 1 Scrap | Nail x1, Rod x1, Pin x1, Set x1 | 2 File"
}

test "a tool is saved where that shrinks a by-product which another tool can do without" {
  rivals = "Pin = 3 Saw + [5 File]\nRod = 2 File + [6 Saw]\nBolt = 2 Saw\nSaw + File = Ore"
  expect planned("Set = Pin + Rod + Bolt\n{rivals}")
    == "8 Ore | Saw x8, Bolt x1, Rod x1, Pin x1, Set x1 | 6 File, 3 Saw"

  // Here the other order takes fewer Ore, but a File has to be gathered.
  expect planned("Set = Pin + Rod\n{rivals}").starts_with("9 Ore |")
}

test "a step that by-products have shrunk isn't trusted to use up a tool's count" {
  parts = each("Tome + 4 Desk + Shop", "4 Desk + Shop + Tome", "Shop + Tome + 4 Desk")
  recipes = "Tome = [4 Shelf]\nDesk = Shelf\nShop = 3 Shelf\nLamp + 3 Desk = Oil"
  expect planned("Hall = {parts} + Lamp\n{recipes}").starts_with("1 Oil, 4 Shelf |")
}

test "a tool isn't replaced to save a count that by-products make up" {
  rivals = "Pin = Saw + [3 File]\nRod = File + [2 Saw]\nNail + 4 File = Scrap"
  expect planned("Set = {each("Pin + Rod", "Rod + Pin")} + Nail\n{rivals}")
    .starts_with("2 Saw, 1 Scrap |")
}

test "a container does its work as a tool before it's filled, though it comes back later" {
  parts = each("Milk + Water", "Water + Milk")
  uses = "Milk = Bucket\nWater = [Bucket]\nLava = Bucket"
  expect planned("Party = Lava + Cake\nCake + Bucket = {parts}\n{uses}")
    == "1 Bucket | Water x1, Milk x1, Cake x1, Lava x1, Party x1 | "
}

test "a step that's dropped doesn't cost a tool" {
  parts = "Kiln = Oven\nBrick = Clay + [Oven]\nSteel + Slag = Iron\nSlag = Kiln + [Oven]"
  expect planned("Plant = Kiln + Brick + Steel + Slag\n{parts}")
    .starts_with("1 Clay, 1 Iron, 1 Oven |")
}

test "a step that's dropped doesn't hold up a by-product" {
  parts = "Soap = Ash\nBrick + Ash = Slag\nSteel + Slag = Iron\nSlag = Soap"
  expect planned("Kit = Soap + Brick + Steel\n{parts}")
    == "1 Iron | Steel x1, Brick x1, Soap x1, Kit x1 | "
}

test "nor does one that's dropped because a tool is saved" {
  rivals = "Pin + Ash = Saw + [File]\nRod = File + [Saw]\nNail + 2 File + Saw = Scrap + [File]"
  expect planned("Set = Pin + Rod + Nail + Soap\n{rivals}\nSaw = Soap\nSoap = Ash")
    == "1 File, 1 Scrap | Nail x1, Rod x1, Pin x1, Soap x1, Set x1 | 2 File"
}

test "a step comes back if dropping it leaves its item short" {
  parts = "Soap = Ash\nBrick + Ash = Slag\nAsh + Slag = Log\nSlag = Soap"
  expect planned("Kit = Soap + Brick\n{parts}")
    == "1 Log | Ash x1, Soap x1, Brick x1, Kit x1 | 1 Ash"
}

test "a step that's dropped isn't brought back to save a tool" {
  rivals = "Pin = 3 Saw + [5 File]\nRod = 2 File + [6 Saw]\nSaw + File = Ore\nFile = Ore"
  expect planned("Set = Pin + Rod\n{rivals}").starts_with("9 Ore |")
  expect planned("Set = Rod + Pin\n{rivals}").starts_with("7 Ore |")
}

const invar =
  "Invar = 10 Iron + 10 Nickel\n2 Iron + Nickel = Iron Ore\n2 Nickel + Iron = Nickel Ore"

test "two ores may each give the other's metal" {
  expect planned(invar) == "3 Iron Ore, 4 Nickel Ore | Iron x3, Nickel x4, Invar x1 | 1 Nickel"
  n = 100_000_000_000_000_000
  expect planned(invar, 3 * n + 1).starts_with("{10 * n + 3} Iron Ore, {10 * n + 4} Nickel Ore |")
}

const sawmill = "4 Plank + Sawdust = Log\nSawdust = Plank"

test "a circle's by-product is counted if the batches settle, and is otherwise left over" {
  expect planned("Board = 4 Plank + Sawdust\n{sawmill}") == "1 Log | Plank x1, Board x1 | "
  expect planned("Board = 7 Plank + 3 Sawdust\n{sawmill}")
    == "2 Log | Plank x2, Sawdust x1, Board x1 | "
  expect planned("Board = 4 Plank + 2 Sawdust\n{sawmill}")
    == "2 Log | Plank x2, Sawdust x2, Board x1 | 2 Plank, 2 Sawdust"
}

test "in a ring where each step covers the next, one by-product is left over" {
  ring = "Red + Green = Rose\nGreen + Blue = Fern\nBlue + Red = Iris"
  parts = each("Red + Green + Blue", "Blue + Green + Red")
  expect planned("Kit = {parts}\n{ring}").count(" x1") == 3
}

test "a step may run though a later step's uncounted by-product would cover it" {
  recipes = """
    2 Kit = Green + 3 Red + [Green]
    Red + 2 Kit + 4 Green = Rose
    2 Green + 4 Red = Pot
    Rose = [Pot]
    """
  expect planned(recipes, 5) == "2 Pot | Rose x1, Green x2, Red x1, Kit x3 | 5 Green, 3 Kit"
}

test "a by-product still counts if its step makes a tool for the item's own recipe" {
  expect planned(
    "Alloy = 9 Gold + 2 Iron\n2 Iron + Gold = Ore\nGold = Sand + [Mill]\nMill = 4 Iron"
  ) == "3 Ore, 6 Sand | Iron x3, Mill x1, Gold x6, Alloy x1 | 1 Mill"
}

test "a by-product's total that's too large is refused" {
  recipe = "Dust + {Int.max_value()} Grit = Ore"
  expect planned(recipe) == "1 Ore | Dust x1 | {Int.max_value()} Grit"
  expect planned(recipe, 2) fails TooMany { item }
    and recipe_file.parse(recipe).name(item) == "Grit"
}

test "a counted tool's total that's too large is refused beside a by-product" {
  recipes = "Dust + Grit = {Int.max_value()} Ore + Sand + [2 Ore]\nSand = Ore\nOre = Rock"
  expect planned(recipes) fails TooMany { item } and recipe_file.parse(recipes).name(item) == "Ore"
}

test "a total that's too large is refused" {
  most = Int.max_value()
  expect planned("A = B", most) == "{most} B | A x{most} | "
  expect planned(
    each("A = 2 B", "2 A = B", "A = B + C\nC = B", "A = B + [B]"),
    most,
  ) fails TooMany { .. }
}

// A player, who gathers the bill and follows the steps.
test "following a plan works, and wastes nothing" (lines: List<helpers.Line>, count: helpers.Few) {
  generated = helpers.book_of(lines)
  chosen = defaults.starting_choices(generated)
  for item: ItemId, _ in generated.items {
    plan = Plan.new(Stack { item, count }, chosen)
    var chest = Map.of(plan.raw.items(), raw => (raw, Int(plan.raw.count(raw))))
    expect not chest.any((raw, _) => chosen.recipes.has(raw))

    // The fewest of each item that could have been spared, at any moment since it was obtained.
    var spare = copy chest
    for step in plan.steps {
      output = step.recipe.first_product()
      expect chosen.recipes.get(output.item) == step.recipe and not chest.has(output.item)
      for stack in step.recipe.ingredients {
        chest[stack.item] -= stack.count * step.batches
        spare[stack.item] = min(spare[stack.item], chest[stack.item])
      }

      for tool in step.recipe.tools {
        spare[tool.item] = min(spare[tool.item], chest[tool.item] - tool.count)
      }

      chest[output.item] = output.count * step.batches
      spare[output.item] = chest[output.item]
    }

    chest[item] -= count
    spare[item] -= count
    expect plan.leftovers.items().all(left => chest.has(left))
    for held, amount in chest {
      expect amount == plan.leftovers.count(held)
      expect 0 <= spare[held] < (chosen.recipes.get(held)?.first_product().count else 1)
    }
  }
}
