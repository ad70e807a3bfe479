// The accounts: batches, tools, leftovers and totals that are too large.
import ./defaults
import ./helpers { for_tangled_plans, planned }
import ./recipe_file

test "recipes run in whole batches" {
  expect planned("4 Plank = Log", 4) == "1 Log | Plank x1 | "
  expect planned("4 Plank = Log", 5) == "2 Log | Plank x2 | 3 Plank"
}

test "one branch uses what another leaves over" {
  expect planned("Shovel = Plank + 2 Stick\n4 Stick = 2 Plank\n4 Plank = Log")
    == "1 Log | Plank x1, Stick x1, Shovel x1 | 1 Plank, 2 Stick"
}

test "a tool is needed once, for every batch and every recipe" {
  recipes = "Gear = 4 Plate + [Hammer]\nPlate = Iron + [Hammer]"
  expect planned(recipes, 2) == "1 Hammer, 8 Iron | Plate x8, Gear x2 | 1 Hammer"
  expect planned(recipes + "\nHammer = 5 Iron", 2)
    == "13 Iron | Hammer x1, Plate x8, Gear x2 | 1 Hammer"
}

test "a tool's whole count is made, and is left over" {
  expect planned(helpers.library)
    == "46 Book, 3 Lapis, 23 Log, 1 Table | Plank x23, Bookshelf x15, Tome x1 | 15 Bookshelf, 2 Plank, 1 Table"
  expect planned("Wand = Stick + [8 Pedestal]\n3 Pedestal = 5 Marble")
    == "15 Marble, 1 Stick | Pedestal x3, Wand x1 | 9 Pedestal"
}

test "a tool's largest count serves every batch and every recipe" {
  (first, second) = each((2, 5), (5, 2), (5, 5))
  expect planned("Gear = Plate + [{second} Vise]\nPlate = Iron + [{first} Vise]", 9)
    == "9 Iron, 5 Vise | Plate x9, Gear x9 | 5 Vise"
}

test "a tool's count is on top of what its own step uses up, but not what later ones do" {
  expect planned("Scrap = Vise + [5 Vise]", 3) == "8 Vise | Scrap x3 | 5 Vise"
  expect planned("Rig = Plate + 3 Vise\nPlate = [5 Vise]") == "5 Vise | Plate x1, Rig x1 | 2 Vise"
}

test "a tool's count may be huge, and a total that it makes too large is refused" {
  recipes = "Beam = Lens + [COUNT Mirror]\nMirror = 2 Glass"
  expect planned(recipes.replace("COUNT", "1000000000000"))
    .starts_with("2000000000000 Glass, 1 Lens |")
  largest = recipes.replace("COUNT", "9223372036854775807")
  expect planned(largest) fails TooMany { item }
    and recipe_file.parse(largest).name(item) == "Glass"
}

test "a by-product's total that's too large is refused" {
  recipe = "Dust + {Int.max_value()} Grit = Ore"
  expect planned(recipe) == "1 Ore | Dust x1 | {Int.max_value()} Grit"
  expect planned(recipe, 2) fails TooMany { item }
    and recipe_file.parse(recipe).name(item) == "Grit"
}

test "a counted tool's total that's too large is refused beside a by-product" {
  recipes = "Dust + Grit = {Int.max_value()} Ore + Sand + [2 Ore]\nSand = Ore\nOre = Rock"
  expect planned(recipes) fails TooMany { item } and recipe_file.parse(recipes).name(item) == "Ore"
}

test "a total that's too large is refused" {
  most = Int.max_value()
  expect planned("A = B", most) == "{most} B | A x{most} | "
  expect planned(
    each("A = 2 B", "2 A = B", "A = B + C\nC = B", "A = B + [B]"),
    most,
  ) fails TooMany { .. }
}

// A player, who gathers the bill and follows the steps.
test "following a plan works, and wastes nothing" (lines: List<helpers.Line>, count: helpers.Few) {
  generated = helpers.book_of(lines)
  chosen = defaults.starting_choices(generated)
  for item: ItemId, _ in generated.items {
    plan = Plan.new(Stack { item, count }, chosen)
    var chest = Map.of(plan.raw.items(), raw => (raw, Int(plan.raw.count(raw))))
    expect not chest.any((raw, _) => chosen.recipes.has(raw))

    // The fewest of each item that could have been spared, at any moment since it was obtained.
    var spare = copy chest
    for step in plan.steps {
      output = step.recipe.first_product()
      expect chosen.recipes.get(output.item) == step.recipe and not chest.has(output.item)
      for stack in step.recipe.ingredients {
        chest[stack.item] -= stack.count * step.batches
        spare[stack.item] = min(spare[stack.item], chest[stack.item])
      }

      for tool in step.recipe.tools {
        spare[tool.item] = min(spare[tool.item], chest[tool.item] - tool.count)
      }

      chest[output.item] = output.count * step.batches
      spare[output.item] = chest[output.item]
    }

    chest[item] -= count
    spare[item] -= count
    expect plan.leftovers.items().all(left => chest.has(left))
    for held, amount in chest {
      expect amount == plan.leftovers.count(held)
      expect 0 <= spare[held] < (chosen.recipes.get(held)?.first_product().count else 1)
    }
  }
}

test "a player never runs short, and ends with exactly the leftovers" (seed: u64) {
  for_tangled_plans(seed, (_, plan) => {
    var chest = Map.of(plan.raw.items(), item => (item, Int(plan.raw.count(item))))
    for step in plan.steps {
      for stack in step.recipe.ingredients { chest[stack.item] -= stack.count * step.batches }
      expect chest.all((_, held) => held >= 0)
        and step.recipe.tools.all(tool => chest[tool.item] >= tool.count)
      for stack in step.recipe.products {
        chest.get_or_insert(stack.item, 0) += stack.count * step.batches
      }
    }

    chest[plan.goal.item] -= plan.goal.count
    chest.retain((_, held) => held != 0)
    expect chest == Map.of(plan.leftovers.items(), item => (item, Int(plan.leftovers.count(item))))
  })
}
