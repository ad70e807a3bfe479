// Counting the batches where by-products cover part of the need.
import ./helpers { Request, for_tangled_plans, planned }
import ./model { Job }

test "a by-product serves later steps, and the rest is left over" {
  expect planned("Steel + Slag + 2 slag = Iron\nraw: Slag") == "1 Iron | Steel x1 | 3 Slag"
  expect planned("Wall = 4 Steel + 6 Slag\nSteel + Slag = Iron")
    == "4 Iron, 2 Slag | Steel x4, Wall x1 | "
  expect planned("Wall = 4 Steel + 5 Slag\nSteel + Slag = Iron\n2 Slag = Rock")
    == "4 Iron, 1 Rock | Steel x4, Slag x1, Wall x1 | 1 Slag"
}

test "a by-product can't serve its own step" {
  expect planned("Wheat + 2 Seed = Seed + Water", 5) == "5 Seed, 5 Water | Wheat x5 | 10 Seed"
}

test "a returned container has to be obtained first, and then serves again" {
  var request = Request.new(helpers.bakery)
  expect request.summary()
    == "1 Egg, 9 Iron, 3 Milk | Bucket x3, Milk Bucket x3, Cake x1 | 3 Bucket"
  request.total("Party")
  steps = "Bucket x3, Milk Bucket x3, Cake x1, Lava Bucket x2, Party x1"
  expect request.summary() == "1 Egg, 9 Iron, 2 Lava, 3 Milk | {steps} | 1 Bucket"
}

test "a by-product can be a tool" {
  var request = Request.new("Gravel + Flint = Stone\nHide = Cow + [Flint]\nCamp = 4 Hide + Gravel")
  request.total("Camp")
  expect request.summary() == "4 Cow, 1 Stone | Gravel x1, Hide x4, Camp x1 | 1 Flint"
}

test "by-products make up part of a tool's count" {
  expect planned("Camp = 2 Gravel + [5 Flint]\nGravel + Flint = Stone")
    == "3 Flint, 2 Stone | Gravel x2, Camp x1 | 5 Flint"
}

const invar =
  "Invar = 10 Iron + 10 Nickel\n2 Iron + Nickel = Iron Ore\n2 Nickel + Iron = Nickel Ore"

test "two ores may each give the other's metal" {
  expect planned(invar) == "3 Iron Ore, 4 Nickel Ore | Iron x3, Nickel x4, Invar x1 | 1 Nickel"
  n = 100_000_000_000_000_000
  expect planned(invar, 3 * n + 1).starts_with("{10 * n + 3} Iron Ore, {10 * n + 4} Nickel Ore |")
}

const sawmill = "4 Plank + Sawdust = Log\nSawdust = Plank"

test "a circle's by-product is counted if the batches settle, and is otherwise left over" {
  expect planned("Board = 4 Plank + Sawdust\n{sawmill}") == "1 Log | Plank x1, Board x1 | "
  expect planned("Board = 7 Plank + 3 Sawdust\n{sawmill}")
    == "2 Log | Plank x2, Sawdust x1, Board x1 | "
  expect planned("Board = 4 Plank + 2 Sawdust\n{sawmill}")
    == "2 Log | Plank x2, Sawdust x2, Board x1 | 2 Plank, 2 Sawdust"
}

test "a circle that doesn't settle can cost far more than a batch, until a pick breaks it" {
  var request = Request.new("Kit = 400 Plank + 101 Sawdust\n{sawmill}")
  expect request.summary() == "126 Log | Plank x126, Sawdust x101, Kit x1 | 3 Plank, 126 Sawdust"
  request.pick_by_product("Sawdust")
  expect request.summary() == "101 Log | Plank x101, Kit x1 | 4 Plank"
  expect planned("Kit = 400 Plank + 102 Sawdust\n{sawmill}")
    == "101 Log | Plank x101, Sawdust x1, Kit x1 | 3 Plank"
}

test "in a ring where each step covers the next, one by-product is left over" {
  ring = "Red + Green = Rose\nGreen + Blue = Fern\nBlue + Red = Iris"
  parts = each("Red + Green + Blue", "Blue + Green + Red")
  expect planned("Kit = {parts}\n{ring}").count(" x1") == 3
}

test "a step may run though a later step's uncounted by-product would cover it" {
  recipes = """
    2 Kit = Green + 3 Red + [Green]
    Red + 2 Kit + 4 Green = Rose
    2 Green + 4 Red = Pot
    Rose = [Pot]
    """
  expect planned(recipes, 5) == "2 Pot | Rose x1, Green x2, Red x1, Kit x3 | 5 Green, 3 Kit"
}

test "a by-product still counts if its step makes a tool for the item's own recipe" {
  expect planned(
    "Alloy = 9 Gold + 2 Iron\n2 Iron + Gold = Ore\nGold = Sand + [Mill]\nMill = 4 Iron"
  ) == "3 Ore, 6 Sand | Iron x3, Mill x1, Gold x6, Alloy x1 | 1 Mill"
}

test "nothing is obtained that a by-product could cover, except in a circle" (seed: u64) {
  for_tangled_plans(seed, (choices, plan) => {
    job = Job.following(plan.goal, choices.recipes, plan.steps)
    expect job.has_the_right_steps() and job.counts_its_by_products()
    expect plan.steps.all(step => step.batches == job.batches(step.recipe))
    expect plan.raw.items().all(item => plan.raw.count(item) == job.gathered(item))
  })
}
