// What the tests share: books, and ways to total them and to read the answer.
import random
import unicode
import ./book { Book, Count, ItemId, Stack }
import ./breakdown { Breakdown, Entry }
import ./choices { Choices, Loop, Pick }
import ./defaults
import ./packs
import ./plan { Plan }
import ./recipe_file

pub fn item_named(book: Book, name: Str) -> ItemId {
  book.find(name) else panic("there's no {name}")
}

// What an editor asks to have totaled.
pub data Request { book: Book, choices: Choices, goal: Stack }

// Asks for the file's first item, with the starting picks.
pub fn Request.new(file: Str, count: Count = 1) -> Request {
  parsed = recipe_file.parse(file)
  goal = Stack { item: ItemId.at(parsed.items, 0), count }
  Request { choices: defaults.starting_choices(parsed), book: parsed, goal }
}

pub fn Request.total(edit self, name: Str) { @goal.item = item_named(@book, name) }

// Picks the first recipe that has this item as a later product.
pub fn Request.pick_by_product(edit self, name: Str) {
  item = item_named(@book, name)
  @choices.choose(Pick { item, recipe: @book.recipes[@book.items[item].also_made_by[0]] })
}

// Some recipes are picked for their later products too.
pub fn Request.pick_some_by_products(edit self, edit rng: random.Rng) {
  for recipe in @book.recipes {
    for product in recipe.products[1..] {
      if rng.below(8) == 0 {
        @choices.choose(Pick { item: product.item, recipe }) catch Loop { .. } {}
      }
    }
  }
}

pub fn Request.plan(self) -> Plan { Plan.new(@goal, @choices) }

pub fn Request.totals(self) -> Breakdown { Breakdown.new(@book, @choices, @goal) }

pub fn Request.summary(self) -> Text { summary_of(@book, @totals()) }

// The summary for the file's first item.
pub fn planned(file: Str, count: Count = 1) -> Text { Request.new(file, count).summary() }

// Returns "raw materials | batches in order | leftovers".
pub fn summary_of(book: Book, totals: Breakdown) -> Text {
  steps = totals.steps.map(step => "{book.name(step.recipe.first_product().item)} x{step.batches}")
  "{listed(book, totals.raw)} | {steps.join(", ")} | {listed(book, totals.leftovers)}"
}

pub fn listed(book: Book, entries: [Entry]) -> Text {
  entries.map(entry => "{entry.count} {book.name(entry.item)}").join(", ")
}

// Checks the plans for drawn packs of tangled by-products, half of which have tool counts.
pub fn for_tangled_plans(seed: u64, check: fn(Choices, Plan)) {
  var rng = random.new(seed)
  for round in 0..40 {
    size = 3 + rng.below(5)
    pack = packs.tangled_by_products(edit rng, size)
    var request =
      Request.new(if round < 20 { pack } else { packs.with_tool_counts(edit rng, pack) })
    request.pick_some_by_products(edit rng)
    most = if rng.below(4) == 0 { 1_000_000_000 } else { 5 }
    request.goal.count = 1 + rng.below(most)
    check(request.choices, request.plan())
  }
}

// The text in the bill's panel, which is the right half of the screen, with its spacing removed.
pub fn bill_text(screen: Str, columns: Size) -> Text {
  rows = screen.lines()[2..22]
    .map(line => line.char_list()[columns / 2 + 1..columns - 1].map(char => "{char}").join(""))
  unicode.words(rows.join(" ")).join(" ")
}

pub const down = "\x1b[B"
pub const right = "\x1b[C"
pub const left = "\x1b[D"
pub const home = "\x1b[H"
pub const backspace = "\x7f"
pub const escape = "\x1b"

// With so few items, loops, shared ingredients and tools that are also ingredients are all common.
pub type Name = a | b | c | d | e | f | g
pub type Few = Int where 1 <= it <= 4
pub type Input = ingredient(Few, Name) | tool(Name) | tools(Few, Name)
pub type Inputs = List<Input> where 1 <= it.size <= 3
pub data Line { count: Few, output: Name, inputs: Inputs }

pub type Extras = List<(Few, Name)> where it.size <= 2

pub fn book_of(lines: [Line]) -> Book { book_with_extras(lines.map(line => (line, Extras([])))) }

// Each line has some more products after its first.
pub fn book_with_extras(lines: [(Line, Extras)]) -> Book {
  var text = ""
  for (line, extras) in lines {
    others = extras.map(((count, item)) => " + {count} {item.name}").join("")
    var tool_counts = Map<Name, Few>()  // A tool that's repeated has to keep its count.
    inputs = line.inputs.map(input => match input {
      :ingredient(count, item) => "{count} {item.name}"
      :tool(item) => "[{tool_counts.get_or_insert(item, 1)} {item.name}]"
      :tools(count, item) => "[{tool_counts.get_or_insert(item, count)} {item.name}]"
    })

    text.add("{line.count} {line.output.name}{others} = {inputs.join(" + ")}\n")
  }

  recipe_file.parse(text)
}

// The first and last character of each range that has this Unicode property or category.
pub fn edge_chars(property: Str) -> List<Char> {
  edges = unicode.property_ranges(property) else panic("there's no {property}")
  edges.filter_map(code => Char.of(u32(code)))
}

// Chooses a place in a text, and a character that can't be seen.
pub data Hidden { place: u16, char: u8 }

// The marks that change the direction of text do show, and a name that has one is refused.
pub fn with_hidden(text: Str, hidden: [Hidden]) -> Text {
  invisible =
    edge_chars("Default_Ignorable_Code_Point").filter(char => not char.is_unsafe_to_print())
  var chars = text.char_list()
  for one in hidden {
    chars.insert(one.place % (chars.size + 1), invisible[one.char % invisible.size])
  }

  chars.map(char => "{char}").join("")
}

// A book with a second recipe for planks, and a recipe for iron that would make a loop.
pub const workshop = """
  Pickaxe = 3 Plank + 2 Stick @ Workbench
  4 Stick = 2 Plank
  4 Plank = Log
  6 Plank = Log + [Saw]
  Saw = 2 Iron
  Iron = Ore
  Iron = Saw
  """

pub const chest = "Chest = 8 Plank\n4 Plank = Log"

// A book that spells one item with three kinds of apostrophe.
pub const alloy = """
  Tinker’s Alloy = Copper + Tin
  Gear = 3 Tinker's Alloy + "Tinker‘s Alloy"
  """

pub const steelworks = """
  Steel + Slag = Iron + 2 Coal
  Cement = 3 Slag + Clay
  Wall = 2 Cement + 4 Steel
  """

pub const bakery = """
  Cake + 3 Bucket = 3 Milk Bucket + Egg
  Milk Bucket = Bucket + Milk
  Bucket = 3 Iron
  Lava Bucket = Bucket + Lava
  Party = 2 Lava Bucket + Cake
  """

pub const library = """
  Tome = Book + 3 Lapis + [15 Bookshelf] + [Table]
  Bookshelf = 6 Plank + 3 Book
  4 Plank = Log
  """
