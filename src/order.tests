import random
import ./helpers { Request }
import ./model

// Compares the order for the file's first item with all the others that are possible.
fn check_order(text: Str, count: book.Count = 1) {
  request = Request.new(text, count)
  job = model.Job.following(request.goal, request.choices.recipes, request.plan().steps)
  possible = model.all_orders(job.picks, model.recipes_for(job.picks, job.goal.item))
  expect possible.has(job.order)
  if not job.is_best(possible) { panic("another order saves a tool for {count} of:\n{text}") }
  if not job.is_thriftiest(possible) { panic("another order takes less for {count} of:\n{text}") }
}

// A goal that takes a few parts. They use three tools, use them up or do both, and some need
// later parts in the same ways. A tool may be crafted from those after it.
fn tangled_pack(edit rng: random.Rng) -> Text {
  var parts = List.filled_by(2 + rng.below(4), at => "Part {at}")
  tools: List<Text> = ["Oven", "Saw", "File"]
  var lines = List<Text>()
  for at, part in parts {
    inputs = some_of(edit rng, tools, percent: 50) + some_of(edit rng, parts[at + 1..], percent: 20)
    lines.push("{part} = {(inputs + ["Ore"]).join(" + ")}")
  }

  if rng.below(2) == 0 {
    lines.push("Oven = {(some_of(edit rng, tools[1..], percent: 50) + ["Ore"]).join(" + ")}")
  }

  rng.shuffle(edit parts)
  "Goal = {parts.join(" + ")}\n{lines.join("\n")}"
}

fn some_of(edit rng: random.Rng, names: [Text], percent: Int) -> List<Text> {
  var inputs = List<Text>()
  for name in names {
    if rng.below(100) >= percent { continue }
    inputs.push(match rng.below(7) {
      0..=2 => name
      3..=5 => "[{name}]"
      else => "{name} + [{name}]"
    })
  }

  inputs
}

test "no other order saves a tool, unless it costs another" (seed: u64) {
  var rng = random.new(seed)
  for _ in 0..10 { check_order(tangled_pack(edit rng)) }
}

// Each part uses up one tool and works with another. Most tools are crafted, in batches.
fn rival_pack(edit rng: random.Rng) -> Text {
  parts = List.filled_by(2 + rng.below(2), at => "Part {at}")
  var tools: List<Text> = ["Oven", "Saw", "File"]
  var lines: List<Text> = ["Goal = {parts.join(" + ")}"]
  for part in parts {
    rng.shuffle(edit tools)
    lines.push("{1 + rng.below(2)} {part} = {1 + rng.below(2)} {tools[0]} + [{tools[1]}]")
  }

  for at, tool in tools {
    inputs = some_of(edit rng, tools[at + 1..], percent: 40) + ["Ore"]
    if rng.below(4) > 0 {
      lines.push("{1 + rng.below(3)} {tool} = {inputs.join(" + ")}")
    }
  }

  lines.join("\n")
}

test "no other order takes less of one item, unless it takes more of another" (seed: u64) {
  var rng = random.new(seed)
  for _ in 0..10 { check_order(rival_pack(edit rng), count: 1 + rng.below(4)) }
}

test "nor does any other order do better when tools have counts" (seed: u64) {
  var rng = random.new(seed)
  for _ in 0..10 {
    pack = if rng.below(2) == 0 { tangled_pack(edit rng) } else { rival_pack(edit rng) }
    check_order(helpers.with_tool_counts(edit rng, pack), count: 1 + rng.below(3))
  }
}

test "a step that also needs the tool isn't the one to use it up" {
  parts = each("Forge + Scrap", "Scrap + Forge")
  check_order("Set = {parts}\nForge = Anvil\nAnvil = Hammer\nScrap = Hammer + [Hammer]")
}

test "the step that uses up one tool is chosen so that another can be saved too" {
  parts = each("Pin + Rod + Bar", "Rod + Pin + Bar", "Bar + Pin + Rod")
  check_order("Set = {parts}\nPin = Saw + [File]\nRod = File + [Saw]\nBar = {each("Saw", "File")}")
}
