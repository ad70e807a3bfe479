// Books for tests.
import ./book { Book }
import ./recipe_file

// With so few items, loops, shared ingredients and tools that are also ingredients are all common.
pub type Name = a | b | c | d | e | f | g
pub type Few = Int where 1 <= it <= 4
pub type Input = ingredient(Few, Name) | tool(Name)
pub type Inputs = List<Input> where 1 <= it.size <= 3
pub data Line { count: Few, output: Name, inputs: Inputs }

pub fn book_of(lines: [Line]) -> Book {
  var text = ""
  for line in lines {
    inputs = line.inputs.map(input => match input {
      :ingredient(count, item) => "{count} {item.name}"
      :tool(item) => "[{item.name}]"
    })

    text.add("{line.count} {line.output.name} = {inputs.join(" + ")}\n")
  }

  recipe_file.parse(text)
}

// A book with a second recipe for planks, and a recipe for iron that would make a loop.
pub const workshop = """
  Pickaxe = 3 Plank + 2 Stick @ Workbench
  4 Stick = 2 Plank
  4 Plank = Log
  6 Plank = Log + [Saw]
  Saw = 2 Iron
  Iron = Ore
  Iron = Saw
  """
