// Draws recipe files, each kind shaped to be hard for one part of the program.
import random

// A goal that takes a few parts. They use three tools, use them up or do both, and some need
// later parts in the same ways. A tool may be crafted from those after it.
pub fn tangled_tools(edit rng: random.Rng) -> Text {
  var parts = List.filled_by(2 + rng.below(4), at => "Part {at}")
  tools: List<Text> = ["Oven", "Saw", "File"]
  var lines = List<Text>()
  for at, part in parts {
    inputs = some_of(edit rng, tools, percent: 50) + some_of(edit rng, parts[at + 1..], percent: 20)
    lines.push("{part} = {(inputs + ["Ore"]).join(" + ")}")
  }

  if rng.below(2) == 0 {
    lines.push("Oven = {(some_of(edit rng, tools[1..], percent: 50) + ["Ore"]).join(" + ")}")
  }

  rng.shuffle(edit parts)
  "Goal = {parts.join(" + ")}\n{lines.join("\n")}"
}

fn some_of(edit rng: random.Rng, names: [Text], percent: Int) -> List<Text> {
  var inputs = List<Text>()
  for name in names {
    if rng.below(100) >= percent { continue }
    inputs.push(match rng.below(7) {
      0..=2 => name
      3..=5 => "[{name}]"
      else => "{name} + [{name}]"
    })
  }

  inputs
}

// Each part uses up one tool and works with another. Most tools are crafted, in batches.
pub fn rival_tools(edit rng: random.Rng) -> Text {
  parts = List.filled_by(2 + rng.below(2), at => "Part {at}")
  var tools: List<Text> = ["Oven", "Saw", "File"]
  var lines: List<Text> = ["Goal = {parts.join(" + ")}"]
  for part in parts {
    rng.shuffle(edit tools)
    lines.push("{1 + rng.below(2)} {part} = {1 + rng.below(2)} {tools[0]} + [{tools[1]}]")
  }

  for at, tool in tools {
    inputs = some_of(edit rng, tools[at + 1..], percent: 40) + ["Ore"]
    if rng.below(4) > 0 {
      lines.push("{1 + rng.below(3)} {tool} = {inputs.join(" + ")}")
    }
  }

  lines.join("\n")
}

// Each part uses up one tool and works with another. Tools are by-products of the parts and of each
// other, so saving one can change how many there are of the rest.
pub fn rival_tools_with_by_products(edit rng: random.Rng) -> Text {
  parts = List.filled_by(3 + rng.below(2), at => "Part {at}")
  var tools: List<Text> = if rng.below(3) == 0 { ["Oven", "Saw", "File"] } else { ["Saw", "File"] }
  var lines: List<Text> = ["Goal = {parts.join(" + ")}"]
  for part in parts {
    given = if rng.below(5) == 0 { " + {1 + rng.below(3)} {tools[0]}" } else { "" }
    rng.shuffle(edit tools)
    used = tools[if rng.below(5) == 0 { 0 } else { 1 }]
    lines.push("{part}{given} = {1 + rng.below(3)} {used} + [{tools[0]}]")
  }

  for at, tool in tools {
    if rng.below(3) == 0 { continue }
    other = tools[(at + 1 + rng.below(tools.size - 1)) % tools.size]
    given = if rng.below(3) > 0 { " + {1 + rng.below(2)} {other}" } else { "" }
    material = tools.get(at + 1 + rng.below(6)) else "Ore"
    lines.push("{1 + rng.below(2)} {tool}{given} = {material}")
  }

  lines.join("\n")
}

// Items are numbered, and each is made from later ones, so that plans are long. The last three have
// no recipe of their own. Any item may be a by-product.
pub fn tangled_by_products(edit rng: random.Rng, size: Int) -> Text {
  var text = ""
  for made in 0..size {
    var products: List<Text> = ["{1 + rng.below(3)} I{made}"], inputs = List<Text>()
    for _ in 0..rng.below(3) { products.push("{1 + rng.below(4)} I{rng.below(size + 3)}") }
    for _ in 0..if made == 0 { 4 } else { 1 + rng.below(3) } {
      input = "I{made + 1 + rng.below(size + 2 - made)}"
      inputs.push(if rng.below(3) == 0 { "[{input}]" } else { "{1 + rng.below(3)} {input}" })
    }

    text.add("{products.join(" + ")} = {inputs.join(" + ")}\n")
  }

  text
}

// Each material can be packed and unpacked. The other recipes tie those loops together.
pub fn recycling_loops(edit rng: random.Rng) -> Text {
  size = 2 * (2 + rng.below(6))
  var lines = List.filled_by(size, at => "{1 + rng.below(9)} I{at} = I{at ^ 1}")
  for _ in 0..1 + rng.below(size) {
    extra = if rng.below(4) == 0 { " + I{rng.below(size)}" } else { "" }
    lines.push("I{rng.below(size)}{extra} = I{rng.below(size + 2)} + [I{rng.below(size)}]")
  }

  if rng.below(3) == 0 { lines.push("raw: I{rng.below(size)}") }
  rng.shuffle(edit lines)
  lines.join("\n")
}

// Gives each tool in the text a count, which is the same wherever one line repeats that tool.
pub fn with_tool_counts(edit rng: random.Rng, text: Str) -> Text {
  var counted = ""
  for line in text.lines() {
    var counts = Map<Text, Int>()
    for piece in line.split('[') {
      if piece.cut(']') is (tool, some(_)) {
        counted.add("[{counts.get_or_insert(tool, 1 + rng.below(6))} ")
      }

      counted.add(piece)
    }

    counted.add("\n")
  }

  counted
}
