import random
import ./helpers { Request }
import ./model
import ./packs

// Compares the order for the file's first item with all the others that are possible.
fn check_order(text: Str, count: book.Count = 1) {
  request = Request.new(text, count)
  job = model.Job.following(request.goal, request.choices.recipes, request.plan().steps)
  possible = model.all_orders(job.picks, model.recipes_for(job.picks, job.goal.item))
  expect possible.has(job.order)
  if not job.is_best(possible) { panic("another order saves a tool for {count} of:\n{text}") }
  if not job.is_thriftiest(possible) { panic("another order takes less for {count} of:\n{text}") }
}

test "no other order saves a tool, unless it costs another" (seed: u64) {
  var rng = random.new(seed)
  for _ in 0..10 { check_order(packs.tangled_tools(edit rng)) }
}

test "no other order takes less of one item, unless it takes more of another" (seed: u64) {
  var rng = random.new(seed)
  for _ in 0..10 {
    check_order(packs.rival_tools(edit rng), count: 1 + rng.below(4))
  }
}

test "nor does any other order do better when tools have counts" (seed: u64) {
  var rng = random.new(seed)
  for _ in 0..10 {
    pack = if rng.below(2) == 0 {
      packs.tangled_tools(edit rng)
    } else {
      packs.rival_tools(edit rng)
    }

    check_order(packs.with_tool_counts(edit rng, pack), count: 1 + rng.below(3))
  }
}

test "a step that also needs the tool isn't the one to use it up" {
  parts = each("Forge + Scrap", "Scrap + Forge")
  check_order("Set = {parts}\nForge = Anvil\nAnvil = Hammer\nScrap = Hammer + [Hammer]")
}

test "the step that uses up one tool is chosen so that another can be saved too" {
  parts = each("Pin + Rod + Bar", "Rod + Pin + Bar", "Bar + Pin + Rod")
  check_order("Set = {parts}\nPin = Saw + [File]\nRod = File + [Saw]\nBar = {each("Saw", "File")}")
}
