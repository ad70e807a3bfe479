import ./recipe_file

fn first_pick(recipe: Recipe) -> Pick { Pick { item: recipe.first_product().item, recipe } }

// Chooses each recipe in turn, and returns the loops that were refused.
fn refusals(text: Str) -> List<Text> {
  recipes = recipe_file.parse(text)
  var choices = Choices.new(), loops = List<Text>()
  for recipe in recipes.recipes {
    choices.choose(first_pick(recipe)) catch refused {
      loops.push(refused.items.map(item => recipes.name(item)).join(" "))
    }
  }

  loops
}

test "a choice that closes a loop is refused, with the loop" {
  expect refusals("A = B\nB = C + X\nC = Y + A") == ["C A B C"]
  expect refusals("2 Seed = Seed + Water") == ["Seed Seed"]
}

test "a tool can close a loop" {
  expect refusals("Hammer = Plate\nPlate = Ingot + [Hammer]") == ["Plate Hammer Plate"]
}

test "the shortest loop is the one that's shown" {
  expect refusals("B = C\nC = A\nD = A\nA = B + D") == ["A D A"]
}

test "a shared ingredient isn't a loop" {
  expect refusals("B = D\nC = D\nD = E\nA = B + C").is_empty()
}

test "a recipe that was replaced or refused is no longer in the way" {
  expect refusals("A = B\nA = Ore\nB = A").is_empty()
  expect refusals("A = B\nB = A + C\nC = B") == ["B A B"]
}

test "gathering an item breaks a loop" {
  recipes = recipe_file.parse("Block = 9 Gem\n9 Gem = Block").recipes
  var choices = Choices.new()
  choices.choose(first_pick(recipes[0]))
  choices.gather(recipes[0].first_product().item)
  choices.choose(first_pick(recipes[1]))
  expect choices.recipes.values() == [recipes[1]]
}
