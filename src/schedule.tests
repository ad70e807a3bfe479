import random
import ./choices { Loop, Pick }
import ./helpers { Request }
import ./model { Job }
import ./packs
import ./plan { Plan }

// Some recipes are picked for their later products too.
fn pick_some_by_products(edit rng: random.Rng, edit request: Request) {
  for recipe in request.book.recipes {
    for product in recipe.products[1..] {
      if rng.below(8) == 0 {
        request.choices.choose(Pick { item: product.item, recipe }) catch Loop { .. } {}
      }
    }
  }
}

// Half of the packs have tool counts.
fn for_tangled_plans(seed: u64, check: fn(Choices, Plan)) {
  var rng = random.new(seed)
  for round in 0..40 {
    size = 3 + rng.below(5)
    pack = packs.tangled_by_products(edit rng, size)
    var request =
      Request.new(if round < 20 { pack } else { packs.with_tool_counts(edit rng, pack) })
    pick_some_by_products(edit rng, edit request)
    most = if rng.below(4) == 0 { 1_000_000_000 } else { 5 }
    request.goal.count = 1 + rng.below(most)
    check(request.choices, request.plan())
  }
}

test "a player never runs short, and ends with exactly the leftovers" (seed: u64) {
  for_tangled_plans(seed, (_, plan) => {
    var chest = Map.of(plan.raw.items(), item => (item, Int(plan.raw.count(item))))
    for step in plan.steps {
      for stack in step.recipe.ingredients { chest[stack.item] -= stack.count * step.batches }
      expect chest.all((_, held) => held >= 0)
        and step.recipe.tools.all(tool => chest[tool.item] >= tool.count)
      for stack in step.recipe.products {
        chest.get_or_insert(stack.item, 0) += stack.count * step.batches
      }
    }

    chest[plan.goal.item] -= plan.goal.count
    chest.retain((_, held) => held != 0)
    expect chest == Map.of(plan.leftovers.items(), item => (item, Int(plan.leftovers.count(item))))
  })
}

test "nothing is obtained that a by-product could cover, except in a circle" (seed: u64) {
  for_tangled_plans(seed, (choices, plan) => {
    job = Job.following(plan.goal, choices.recipes, plan.steps)
    expect job.has_the_right_steps() and job.counts_its_by_products()
    expect plan.steps.all(step => step.batches == job.batches(step.recipe))
    expect plan.raw.items().all(item => plan.raw.count(item) == job.gathered(item))
  })
}

test "by-products come early and tools are saved, wherever the order allows" (seed: u64) {
  for_tangled_plans(seed, (choices, plan) => {
    job = Job.following(plan.goal, choices.recipes, plan.steps)
    possible = job.other_orders()
    expect possible.has(job.order)

    // A step that came back may be idle again, and still has its place in the order.
    picked = picked_steps(choices, plan.goal.item, Set())
    if final_count(picked, choices, plan.goal).steps.size == plan.steps.size {
      expect job.gives_by_products_early()
      expect job.is_best(possible) and job.is_thriftiest(possible)
    }
  })
}

test "no order of rival tools takes less, but for a rare miss in a circle" (seed: u64) {
  var rng = random.new(seed), misses = 0
  for round in 0..20 {
    pack = packs.rival_tools_with_by_products(edit rng)
    text = if round < 10 { pack } else { packs.with_tool_counts(edit rng, pack) }
    var request = Request.new(text)
    pick_some_by_products(edit rng, edit request)
    request.goal.count = 1 + rng.below(2)
    job = Job.following(request.goal, request.choices.recipes, request.plan().steps)
    expect job.has_the_right_steps() and job.counts_its_by_products()
    if job.is_thriftiest(job.other_orders()) { continue }
    misses += 1
    if misses > 1 or not job.has_circle() {
      panic("another order takes less for {job.goal.count} of:\n{text}")
    }
  }
}

test "two tools that one step makes are saved so that it runs the fewest batches" {
  rivals = "Pin = Saw + [4 File]\nRod = File + [2 Saw]\nSaw + File = Ore"
  var request = Request.new("Set = {each("6 Pin + 3 Rod", "3 Rod + 6 Pin")}\n{rivals}")
  request.pick_by_product("File")
  expect request.summary().contains("| Saw x7, Rod x3, Pin x6, Set x1 |")
}

test "a tool isn't saved if that makes its step run as often for another product" {
  rivals = "Pin = 2 File + [4 Oven]\nRod = Oven + [File]\n2 File = Iron\nIron + 2 Oven = Ore"
  var request = Request.new("Set = {each("3 Pin + 3 Rod", "3 Rod + 3 Pin")}\n{rivals}")
  request.pick_by_product("Oven")
  expect request.summary().contains("| Iron x4, File x3, Rod x3, Pin x3, Set x1 |")
}
