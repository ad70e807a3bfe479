// Every case about the crafting order: which steps run, and which come first. It's the outcome of
// order, by_product_order, tool_order and reordering together, so those have no tests of their own.
import random
import ./helpers { Request, for_tangled_plans, planned }
import ./model { Job }
import ./packs

// Compares the order for the file's first item with all the others that are possible.
fn check_order(text: Str, count: book.Count = 1) {
  request = Request.new(text, count)
  job = Job.following(request.goal, request.choices.recipes, request.plan().steps)
  possible = model.all_orders(job.picks, model.recipes_for(job.picks, job.goal.item))
  expect possible.has(job.order)
  if not job.is_best(possible) { panic("another order saves a tool for {count} of:\n{text}") }
  if not job.is_thriftiest(possible) { panic("another order takes less for {count} of:\n{text}") }
}

// Saving tools

test "a tool can be used up once its work is done" {
  expect planned("Kiln = Oven + 5 Brick\nBrick = Clay + [Oven]\nOven = 8 Stone")
    == "5 Clay, 8 Stone | Oven x1, Brick x5, Kiln x1 | "
}

test "a tool does its work before it's used up, whichever is listed first" {
  parts = each("Kiln + Brick", "Brick + Kiln")
  expect planned("Plant = {parts}\nKiln = Oven\nBrick = Clay + [Oven]")
    == "1 Clay, 1 Oven | Brick x1, Kiln x1, Plant x1 | "
}

test "of two steps that use up a tool, the one that can wait does" {
  parts = each("Kiln + Cart + Pie", "Cart + Kiln + Pie", "Pie + Kiln + Cart")
  expect planned("Feast = {parts}\nCart = Oven\n2 Kiln = Oven\nPie = Kiln + [Oven]")
    == "2 Oven | Kiln x1, Pie x1, Cart x1, Feast x1 | "
}

test "when two tools each use the other up, only one is replaced" {
  expect planned("Set = Pin + Rod\nPin = Saw + [File]\nRod = File + [Saw]")
    == "1 File, 2 Saw | Pin x1, Rod x1, Set x1 | 1 Saw"
}

test "a tool isn't replaced to save one that its batch has to spare" {
  parts = each("Pin + Rod", "Rod + Pin")
  tools = "2 File = Iron\nSaw = Diamond"
  expect planned("Set = {parts}\nPin = Saw + [File]\nRod = File + [Saw]\n{tools}")
    .starts_with("1 Diamond, 1 Iron |")
}

test "of two rivals, a tool that's made from the other is saved, or else the one nearest the goal" {
  rivals = "Pin = Saw + [File]\nRod = File + [Saw]"
  expect planned("Set = {each("Pin + Rod", "Rod + Pin")}\n{rivals}\nSaw = File")
    .ends_with("| 1 File")
  expect planned("Set = Pin + Box\nBox = Rod\n{rivals}\nSaw = Ore\nFile = Ore").ends_with("| 1 Saw")
  expect planned("Set = Box + Rod\nBox = Pin\n{rivals}\nSaw = Ore\nFile = Ore")
    .ends_with("| 1 File")
}

test "a tool that's used up while it's still needed is replaced" {
  expect planned("Pie = Kiln + [Oven]\nKiln = Oven") == "2 Oven | Kiln x1, Pie x1 | 1 Oven"
  expect planned("Scrap = Hammer + [Hammer]", 3) == "4 Hammer | Scrap x3 | 1 Hammer"
}

test "as many steps wait for a tool as it takes to use up its count" {
  parts = each("Tome + Desk + Shop", "Desk + Tome + Shop", "Desk + Shop + Tome")
  shown = planned("Hall = {parts}\nTome = [15 Shelf]\nDesk = 2 Shelf\nShop = 3 Shelf", 3)
  expect shown.starts_with("15 Shelf | Tome x3,") and shown.ends_with("| ")
}

test "a step that uses up a tool and needs a few can wait for one that needs more" {
  parts = each("Tome + Desk", "Desk + Tome")
  expect planned("Hall = {parts}\nTome = [15 Shelf]\nDesk = 10 Shelf + [2 Shelf]")
    == "15 Shelf | Tome x1, Desk x1, Hall x1 | 5 Shelf"
}

test "a tool isn't replaced to save part of a batch of another" {
  rivals = "Pin = Saw + [8 File]\nRod = File + [Saw]\n3 File = Iron"
  expect planned("Set = {each("Pin + Rod", "Rod + Pin")}\n{rivals}").starts_with("3 Iron, 1 Saw |")
}

test "a step that also needs the tool isn't the one to use it up" {
  parts = each("Forge + Scrap", "Scrap + Forge")
  check_order("Set = {parts}\nForge = Anvil\nAnvil = Hammer\nScrap = Hammer + [Hammer]")
}

test "the step that uses up one tool is chosen so that another can be saved too" {
  parts = each("Pin + Rod + Bar", "Rod + Pin + Bar", "Bar + Pin + Rod")
  check_order("Set = {parts}\nPin = Saw + [File]\nRod = File + [Saw]\nBar = {each("Saw", "File")}")
}

// Giving by-products in time

test "a by-product is given before it's needed, whichever is listed first" {
  parts = each("2 Cement + 4 Steel", "4 Steel + 2 Cement")
  n = each(1, 1_000_000_000_000)
  var request = Request.new(helpers.steelworks.replace("2 Cement + 4 Steel", parts), n)
  request.total("Wall")
  bill = "{2 * n} Clay, {8 * n} Coal, {4 * n} Iron, {2 * n} Slag"
  expect request.summary() == "{bill} | Steel x{4 * n}, Cement x{2 * n}, Wall x{n} | "
}

test "of two steps that could use each other's by-products, the one that's listed first does" {
  rivals = "Soap + Acid = Lye\nDye + Lye = Acid"
  expect planned("Kit = Soap + Dye\n{rivals}") == "1 Acid | Dye x1, Soap x1, Kit x1 | 1 Acid"
  expect planned("Kit = Dye + Soap\n{rivals}") == "1 Lye | Soap x1, Dye x1, Kit x1 | 1 Lye"
}

// Saving tools where recipes have several products

test "a by-product goes before saving a tool, but only if there's no room for both" {
  parts = "Kiln + Ash = Oven\nBrick = Ash + [Oven]\nCart = Oven"
  expect planned("Plant = Brick + Kiln\n{parts}") == "2 Oven | Kiln x1, Brick x1, Plant x1 | 1 Oven"
  expect planned("Plant = {each("Cart + Brick + Kiln", "Kiln + Brick + Cart")}\n{parts}")
    == "2 Oven | Kiln x1, Brick x1, Cart x1, Plant x1 | "
}

test "a tool isn't replaced to save one that a by-product has to spare" {
  rivals = "Pin = Saw + [File]\nRod = File + [Saw]\nNail + 2 File = Scrap"
  expect planned("Set = {each("Pin + Rod", "Rod + Pin")} + Nail\n{rivals}")
    .starts_with("1 Saw, 1 Scrap |")
}

test "a tool isn't replaced to save one that a step which needs it gives to spare" {
  rivals = "Pin = Saw + [File]\nRod = File + [Saw]\nNail + 2 File = Scrap + [File]"
  expect planned("Set = {each("Pin + Rod", "Rod + Pin")} + Nail\n{rivals}")
    == "1 File, 1 Saw, 1 Scrap | Nail x1, Rod x1, Pin x1, Set x1 | 2 File"
}

test "a tool is saved where that shrinks a by-product which another tool can do without" {
  rivals = "Pin = 3 Saw + [5 File]\nRod = 2 File + [6 Saw]\nBolt = 2 Saw\nSaw + File = Ore"
  expect planned("Set = Pin + Rod + Bolt\n{rivals}")
    == "8 Ore | Saw x8, Bolt x1, Rod x1, Pin x1, Set x1 | 6 File, 3 Saw"

  // Here the other order takes fewer Ore, but a File has to be gathered.
  expect planned("Set = Pin + Rod\n{rivals}").starts_with("9 Ore |")
}

test "a step that by-products have shrunk isn't trusted to use up a tool's count" {
  parts = each("Tome + 4 Desk + Shop", "4 Desk + Shop + Tome", "Shop + Tome + 4 Desk")
  recipes = "Tome = [4 Shelf]\nDesk = Shelf\nShop = 3 Shelf\nLamp + 3 Desk = Oil"
  expect planned("Hall = {parts} + Lamp\n{recipes}").starts_with("1 Oil, 4 Shelf |")
}

test "a tool isn't replaced to save a count that by-products make up" {
  rivals = "Pin = Saw + [3 File]\nRod = File + [2 Saw]\nNail + 4 File = Scrap"
  expect planned("Set = {each("Pin + Rod", "Rod + Pin")} + Nail\n{rivals}")
    .starts_with("2 Saw, 1 Scrap |")
}

test "a container does its work as a tool before it's filled, though it comes back later" {
  parts = each("Milk + Water", "Water + Milk")
  uses = "Milk = Bucket\nWater = [Bucket]\nLava = Bucket"
  expect planned("Party = Lava + Cake\nCake + Bucket = {parts}\n{uses}")
    == "1 Bucket | Water x1, Milk x1, Cake x1, Lava x1, Party x1 | "
}

test "a tool isn't replaced to save one that another product's batches leave to spare" {
  parts = "Pin = Saw + [File]\nRod = File + [Saw]\nBolt = Tongs + [Tongs]\nFile + Tongs = Ore"
  var request = Request.new("Set = {each("Pin + Rod", "Rod + Pin")} + Bolt\n{parts}")
  request.pick_by_product("Tongs")
  shown = request.summary()
  expect shown.starts_with("2 Ore, 1 Saw |") and shown.ends_with("| 1 File, 1 Tongs")
}

test "two tools that one step makes are saved so that it runs the fewest batches" {
  rivals = "Pin = Saw + [4 File]\nRod = File + [2 Saw]\nSaw + File = Ore"
  var request = Request.new("Set = {each("6 Pin + 3 Rod", "3 Rod + 6 Pin")}\n{rivals}")
  request.pick_by_product("File")
  expect request.summary().contains("| Saw x7, Rod x3, Pin x6, Set x1 |")
}

test "a tool isn't saved if that makes its step run as often for another product" {
  rivals = "Pin = 2 File + [4 Oven]\nRod = Oven + [File]\n2 File = Iron\nIron + 2 Oven = Ore"
  var request = Request.new("Set = {each("3 Pin + 3 Rod", "3 Rod + 3 Pin")}\n{rivals}")
  request.pick_by_product("Oven")
  expect request.summary().contains("| Iron x4, File x3, Rod x3, Pin x3, Set x1 |")
}

test "tools are weighed one by one once the only step with a tool count is dropped" {
  rivals = "Pin = Vise + [File]\nRod = File + [Vise]\nFile + Saw = Ore"
  dropped = "Steel + Slag = Iron\nSlag = Pin + [2 Vise]"
  var request = Request.new("Set = Pin + Rod + Steel + Slag\n{rivals}\n{dropped}", 2)
  request.pick_by_product("Saw")

  // Weighing by batches would take 2 Ore and 3 Vises.
  expect request.summary().starts_with("2 Iron, 3 Ore, 2 Vise |")
}

test "tools with counts are weighed by batches" {
  rivals = "Pin = 2 File + [4 Saw]\nRod = Saw + [File]\nFile + Saw = Ore\n3 Saw + File = Ore"

  // Weighing them one by one would take 3 Ore.
  expect planned("Set = Pin + Rod\n{rivals}").starts_with("2 Ore |")
}

// Dropping steps

test "a step is dropped if by-products cover it" {
  expect planned("Wall = 4 Steel + 3 Slag\nSteel + Slag = Iron\nSlag = Rock + [Mill]\nMill = Rock")
    == "4 Iron | Steel x4, Wall x1 | 1 Slag"
}

test "a step that's dropped doesn't cost a tool" {
  parts = "Kiln = Oven\nBrick = Clay + [Oven]\nSteel + Slag = Iron\nSlag = Kiln + [Oven]"
  expect planned("Plant = Kiln + Brick + Steel + Slag\n{parts}")
    .starts_with("1 Clay, 1 Iron, 1 Oven |")
}

test "a step that's dropped doesn't hold up a by-product" {
  parts = "Soap = Ash\nBrick + Ash = Slag\nSteel + Slag = Iron\nSlag = Soap"
  expect planned("Kit = Soap + Brick + Steel\n{parts}")
    == "1 Iron | Steel x1, Brick x1, Soap x1, Kit x1 | "
}

test "a step that's dropped because a tool is saved doesn't hold up a by-product" {
  rivals = "Pin + Ash = Saw + [File]\nRod = File + [Saw]\nNail + 2 File + Saw = Scrap + [File]"
  expect planned("Set = Pin + Rod + Nail + Soap\n{rivals}\nSaw = Soap\nSoap = Ash")
    == "1 File, 1 Scrap | Nail x1, Rod x1, Pin x1, Soap x1, Set x1 | 2 File"
}

test "a step comes back if dropping it leaves its item short" {
  parts = "Soap = Ash\nBrick + Ash = Slag\nAsh + Slag = Log\nSlag = Soap"
  expect planned("Kit = Soap + Brick\n{parts}")
    == "1 Log | Ash x1, Soap x1, Brick x1, Kit x1 | 1 Ash"
}

test "a step that's dropped isn't brought back to save a tool" {
  rivals = "Pin = 3 Saw + [5 File]\nRod = 2 File + [6 Saw]\nSaw + File = Ore\nFile = Ore"
  expect planned("Set = Pin + Rod\n{rivals}").starts_with("9 Ore |")
  expect planned("Set = Rod + Pin\n{rivals}").starts_with("7 Ore |")
}

// Drawn packs, against all their other orders

test "no other order saves a tool, unless it costs another" (seed: u64) {
  var rng = random.new(seed)
  for _ in 0..10 { check_order(packs.tangled_tools(edit rng)) }
}

test "no other order takes less of one item, unless it takes more of another" (seed: u64) {
  var rng = random.new(seed)
  for _ in 0..10 {
    check_order(packs.rival_tools(edit rng), count: 1 + rng.below(4))
  }
}

test "no other order saves a tool or takes less when tools have counts" (seed: u64) {
  var rng = random.new(seed)
  for _ in 0..10 {
    pack = if rng.below(2) == 0 {
      packs.tangled_tools(edit rng)
    } else {
      packs.rival_tools(edit rng)
    }

    check_order(packs.with_tool_counts(edit rng, pack), count: 1 + rng.below(3))
  }
}

test "by-products come early and tools are saved, wherever the order allows" (seed: u64) {
  for_tangled_plans(seed, (choices, plan) => {
    job = Job.following(plan.goal, choices.recipes, plan.steps)
    possible = job.other_orders()
    expect possible.has(job.order)

    // A step that came back may be idle again, and still has its place in the order.
    picked = picked_steps(choices, plan.goal.item, Set())
    if final_count(picked, choices, plan.goal).steps.size == plan.steps.size {
      expect job.gives_by_products_early()
      expect job.is_best(possible) and job.is_thriftiest(possible)
    }
  })
}

test "no order of rival tools takes less, but for a rare miss in a circle" (seed: u64) {
  var rng = random.new(seed), misses = 0
  for round in 0..20 {
    pack = packs.rival_tools_with_by_products(edit rng)
    text = if round < 10 { pack } else { packs.with_tool_counts(edit rng, pack) }
    var request = Request.new(text)
    request.pick_some_by_products(edit rng)
    request.goal.count = 1 + rng.below(2)
    job = Job.following(request.goal, request.choices.recipes, request.plan().steps)
    expect job.has_the_right_steps() and job.counts_its_by_products()
    if job.is_thriftiest(job.other_orders()) { continue }
    misses += 1
    if misses > 1 or not job.has_circle() {
      panic("another order takes less for {job.goal.count} of:\n{text}")
    }
  }
}
