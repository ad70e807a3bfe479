import ./helpers

fn names(text: Str) -> List<Text> { parse(text).items.map(item => item.name) }

fn problem_in(line: Str) -> Problem? {
  _ = parse(line) catch bad { return bad.problem }
  none
}

test "a recipe has a batch size, ingredients, tools and a station" {
  book = parse("3 Plate = 2 Ingot + [Hammer] + Flux @ Iron Anvil  # by hand")
  recipe = book.recipes[0]
  expect book.name(recipe.first_product().item) == "Plate" and recipe.first_product().count == 3
  expect recipe.ingredients.map(stack => "{stack.count} {book.name(stack.item)}")
    == ["2 Ingot", "1 Flux"]
  expect recipe.tools.map(tool => "{tool.count} {book.name(tool.item)}") == ["1 Hammer"]
  expect recipe.station == "Iron Anvil"
}

test "items are linked to what makes them and what they make" {
  book = parse("4 Plank = Log\n6 Plank = Log + [Saw]\nSaw = Plank + [Plank]")
  links = book.items.map(item => "{item.name} {item.made_by.size} {item.used_in.size}")
  expect links == ["Plank 2 1", "Log 0 2", "Saw 1 1"]
}

test "repeated ingredients add up, and repeated tools don't" {
  book = parse("Stick = Plank + 2 plank + [Saw] + [saw]")
  expect book.recipes[0].ingredients.map(stack => stack.count) == [3]
  expect book.recipes[0].tools.size == 1
}

test "a tool's count is written like an ingredient's" {
  book = parse(`Pump = Iron + [2 "3 Way Valve"] + [64k Cell]`)
  expect book.recipes[0].tools.map(tool => named(book, tool))
    == [("3 Way Valve", 2), ("64k Cell", 1)]
  expect problem_in("A = [{each("0", "1 000", "1.5", "-2", "9223372036854775808")} Saw]")
    == :bad_count
  expect problem_in("A = [2x Saw]") == :times_sign
  expect problem_in("A = [2]") == :missing_name
}

test "a tool that's listed twice has to have the same count" {
  counts: List<(Str, Int)> = [("", 1), ("1 ", 1), ("2 ", 2), ("02 ", 2), ("3 ", 3)]
  first = counts[each(0..counts.size)]
  second = counts[each(0..counts.size)]
  expect problem_in("A = [{first.0}Saw] + 4 Saw + [5 File] + [{second.0}saw]")
    == if first.1 == second.1 { none } else { Problem.counts_differ }
}

test "a count before a tool's brackets is refused" {
  expect problem_in("A = B + {each("15 [Saw]", "15[Saw]", "1 [Saw]", "2 [2 Saw]", `2 ["[C]"]`)}")
    == :count_outside
  expect names(`A = 2 "[Saw]"`) == ["A", "[Saw]"]
}

test "case, spacing, a byte-order mark and CR LF make no new items" {
  expect names("\u{feff}Épée = 2\tIron  Bar\r\n\r\nX=éPÉE+iron bar") == ["Épée", "Iron Bar", "X"]
  expect names("A = 2\u{a0}Iron\u{a0}Bar + Iron Bar") == ["A", "Iron Bar"]
}

test "a character that can't be seen makes no new item" {
  expect names("Cart = Chest\n\u{feff}Chest = 8 Plank") == ["Cart", "Chest", "Plank"]
  expect names("Wall = Cobble\u{ad}stone + Cobblestone\u{200b}") == ["Wall", "Cobblestone"]
}

test "a name keeps the joiners that shape it" {
  name = each("تخته\u{200c}سنگ", "❤\u{fe0f} Potion")
  expect names("{name} = Ore") == [name, "Ore"]
}

test "a comment ends at a lone CR" {
  expect parse("Cart = Chest  # by hand\rChest = 8 Plank\r").recipes.size == 2
}

test "all white space ends a line, except a tab or a space of some width" {
  for code in 0..=0x10ffff {
    char = Char.of(u32(code)) else continue
    if not char.is_space() { continue }
    is_gap = char == '\t' or unicode.category(char) is :space_separator
    expect outcome_of("# Wood{char}oops") == if is_gap { outcome_of("") } else { :refused(2) }
  }
}

test "a name can have digits, or symbols if it's quoted" {
  expect names(`64k Cell = 2 "Sword +1 [#=@]" + "7 Up" # it's 5" long`)
    == ["64k Cell", "Sword +1 [#=@]", "7 Up"]
}

test "an item can be marked as raw" {
  expect parse("9 Gem = Block\nraw: gem").items.map(item => item.is_marked_raw) == [true, false]
}

test "a mistake is reported with its line" {
  expect parse("# Wood\n\nPlank") fails BadLine { number: 3, problem: :not_a_recipe, name: none }
  expect problem_in("A = B = C") == :not_a_recipe
  expect problem_in("Plank = Log\nraw: 2 Log") == :needless_count
  expect problem_in(each("A = B\x1b", "A = B\u{202e}")) == :unsafe_name
  expect problem_in(`A = "B + C`) == :unclosed_quote
}

test "each product follows the rules for counts and names" {
  expect problem_in("Steel + [Slag] = Iron") == :stray_symbol
  expect problem_in(each("Steel + = Iron", "Sword +1 = Iron")) == :missing_name
  expect problem_in(each("Steel + 0 Slag = Iron", "Steel + 10% Slag = Iron")) == :bad_count
  expect problem_in("Slag + 9223372036854775807 Slag = Iron") == :bad_count
  expect problem_in("Steel + 2x Slag = Iron") == :times_sign
}

test "a mistaken count never becomes part of a name" {
  count = each("0", "-2", "1.5", "1,000", "50%", "9223372036854775808", "9223372036854775807 B +")
  expect problem_in("A = {count} B") == :bad_count
}

test "a count with a space in it isn't read as its first digits" {
  expect problem_in(each("A = 1 000 Stone", "A = 2\u{202f}500 Stone", "1 1/2 A = B", "A = 2 7 Up"))
    == :bad_count
  expect names(`A = 2 "7 Up" + 2 64k Cell`) == ["A", "7 Up", "64k Cell"]
}

test "a fraction is a mistaken count" {
  expect problem_in(each("A = 1 ½ Ore", "A = ½ Ore")) == :bad_count
  expect names(`A = 2 "½ Slab"`) == ["A", "½ Slab"]
}

test "no numeral begins a name, however it's written" {
  for numeral in helpers.edge_chars("Nd") + helpers.edge_chars("No") {
    expect problem_in("A = 1 {numeral} Ore") == :bad_count
    expect problem_in("{numeral} A = Ore") == :bad_count or names("{numeral} A = Ore")[0] == "A"
  }
}

test "every part needs a name" {
  expect problem_in(each("= B", "A =", "A = B +", "A = 2", "A = []", "A = B @", "raw:"))
    == :missing_name
}

test "a symbol in the wrong place is refused" {
  line = each(
    "A = [Saw",
    "A = B [Saw]",
    "[A] = B",
    "2 [A] = B",
    "A = B @ C + D",
    "A = B @ C @ D",
    `A = "B" "C"`,
  )
  expect problem_in(line) == :stray_symbol
}

test "no line makes the reader panic" (picks: List<u8>) {
  pieces: List<Str> = ["é", "B", " ", "2", "=", "+", "@", "[", "]", "#", "\"", "raw:"]
  _ = problem_in(picks.map(pick => pieces[pick % pieces.size]).join(""))
}

// Ways to write a name. `item` is the same for those that name one item.
table Spelling | item: Int | kept: Str        | written: Str {
  plain        | 0         | "Iron Bar"       | "Iron Bar"
  lower        | 0         | "iron bar"       | "iron \t bar"
  quoted       | 0         | "IRON BAR"       | `" IRON  BAR "`
  accented     | 1         | "Épée"           | "Épée"
  capitals     | 1         | "ÉPÉE"           | "ÉPÉE"
  digits       | 2         | "64k Cell"       | "64k Cell"
  numbered     | 3         | "Tier 2"         | "Tier 2"
  number       | 4         | "7 Up"           | `"7 Up"`
  symbols      | 5         | "[a+b] = #1 @ c" | `"[a+b] = #1 @ c"`
  raw_word     | 6         | "raw Fish"       | "raw Fish"
  times        | 7         | "4x Cable"       | `"4x Cable"`
  comma        | 8         | "Log, Oak"       | `"Log, Oak"`
  straight     | 9         | "Jack 'o' Lamp"  | "Jack 'o' Lamp"
  curly        | 9         | "Jack ‘o’ Lamp"  | "Jack ‘o’ Lamp"
  curly_left   | 9         | "jack ‘o‘ lamp"  | `"jack ‘o‘ lamp"`
  curly_right  | 9         | "Jack ’O’ Lamp"  | "Jack ’O’ Lamp"
  unmarked     | 10        | "Jack o Lamp"    | "Jack o Lamp"
}

table Gap  | text: Str {
  tight    | ""
  space    | " "
  wide     | " \t "
  no_break | "\u{a0}"
}

table Remark | text: Str {
  nothing    | ""
  comment    | " # 5\" = 2 [A] + B @ C"
  blank      | "\n \n# A = B"
  heading    | "\n\t##Wood#"
  empty      | "\t#"
  hashes     | " # see #7 and C#"
}

table Break           | text: Str {
  newline             | "\n"
  windows             | "\r\n"
  old_mac             | "\r"
  vertical_tab        | "\x0b"
  form_feed           | "\x0c"
  next_line           | "\u{85}"
  line_separator      | "\u{2028}"
  paragraph_separator | "\u{2029}"
}

data Ending { remark: Remark, line_break: Break }

fn Ending.text(self) -> Text { "{@remark.text}\n".replace("\n", @line_break.text) }

// Small enough that adding up one line's repeats can't overflow.
type Digits = Int where 1 <= it <= 1_000_000_000_000_000_000
data WrittenStack { count: Digits?, name: Spelling }
type WrittenInput = ingredient(WrittenStack) | tool(WrittenStack)
type WrittenInputs = List<WrittenInput> where 1 <= it.size <= 9
type WrittenProducts = List<WrittenStack> where 1 <= it.size <= 4
type WrittenLine = recipe(WrittenProducts, WrittenInputs, station: Spelling?) | raw(Spelling)

fn WrittenStack.text(self, gap: Str) -> Text {
  if @count is some(count) { "{count}{gap} {@name.written}" } else { @name.written }
}

// A line has to give a tool the same count each time, so a repeat takes the first one's.
fn with_first_count(tool: WrittenStack, inputs: WrittenInputs) -> WrittenStack {
  for input in inputs {
    if input is :tool(first) and first.name.item == tool.name.item {
      return WrittenStack { ..tool, count: first.count }
    }
  }

  panic("the tool is one of the inputs")
}

fn WrittenLine.text(self, gap: Str) -> Text {
  match self {
    :raw(name) => "{gap}raw:{gap}{name.written}{gap}"
    :recipe(products, inputs, station) => {
      parts = inputs.map(input => match input {
        :ingredient(stack) => stack.text(gap)
        :tool(stack) => "[{gap}{with_first_count(stack, inputs).text(gap)}{gap}]"
      })

      place = if station is some(name) { "@{gap}{name.written}{gap}" } else { "" }
      made = products.map(stack => stack.text(gap)).join("{gap}+{gap}")
      "{gap}{made}{gap}={gap}{parts.join("{gap}+{gap}")}{gap}{place}"
    }
  }
}

// A book with names in place of ids, and positions in place of recipes' ids.
data Meaning { items: List<NamedItem> = [], recipes: List<NamedRecipe> = [] }

data NamedItem {
  name: Text,
  is_raw: Bool = false,
  made_by: List<Int> = [],
  also_made_by: List<Int> = [],
  used_in: List<Int> = [],
}

data NamedRecipe {
  products: List<(Text, Int)>,
  ingredients: List<(Text, Int)>,
  tools: List<(Text, Int)>,
  station: Text?,
}

fn as_read(book: Book) -> Meaning {
  Meaning {
    items: book.items.map(item => NamedItem {
      name: as_seen(item.name),
      is_raw: item.is_marked_raw,
      made_by: item.made_by.map(id => Int(id)),
      also_made_by: item.also_made_by.map(id => Int(id)),
      used_in: item.used_in.map(id => Int(id)),
    }),
    recipes: book.recipes.map(recipe => NamedRecipe {
      products: recipe.products.map(stack => named(book, stack)),
      ingredients: recipe.ingredients.map(stack => named(book, stack)),
      tools: recipe.tools.map(tool => named(book, tool)),
      station: recipe.station.map(as_seen),
    }),
  }
}

fn named(book: Book, stack: Stack) -> (Text, Int) { (as_seen(book.name(stack.item)), stack.count) }

fn as_seen(name: Str) -> Text {
  name.char_list()
    .filter(char => not unicode.is_default_ignorable(char))
    .map(char => "{char}")
    .join("")
}

// What the lines mean, worked out without reading their text.
fn as_meant(lines: [WrittenLine]) -> Meaning {
  var items = Map<Int, NamedItem>(), recipes = List<NamedRecipe>()
  for line in lines {
    match line {
      :raw(name) => item_for(edit items, name).is_raw = true
      :recipe(products, inputs, station) => {
        var made = Map<Text, Int>()
        for stack in products {
          edit item = item_for(edit items, stack.name)
          is_first = stack.name.item == products[0].name.item
          edit listed = if is_first { item.made_by } else { item.also_made_by }
          listed.push_unique(recipes.size)
          made.get_or_insert(item.name, 0) += stack.count else 1
        }

        var counts = Map<Text, Int>(), tools = Map<Text, Int>()
        for input in inputs {
          edit item = item_for(edit items, input.spelling())
          item.used_in.push_unique(recipes.size)
          match input {
            :ingredient(stack) => counts.get_or_insert(item.name, 0) += stack.count else 1
            :tool(stack) => _ = tools.get_or_insert(item.name, stack.count else 1)
          }
        }

        recipes.push(NamedRecipe {
          products: made.map((name, count) => (name, count)),
          ingredients: counts.map((name, count) => (name, count)),
          tools: tools.map((name, count) => (name, count)),
          station: station.map(name => "{name.kept}"),
        })
      }
    }
  }

  Meaning { items: items.values(), recipes }
}

fn item_for(edit items: Map<Int, NamedItem>, name: Spelling) -> edit NamedItem {
  items.get_or_insert(name.item, NamedItem { name: name.kept })
}

fn WrittenInput.spelling(self) -> Spelling {
  match self {
    :ingredient(stack) | :tool(stack) => stack.name
  }
}

type WrittenLines = List<(WrittenLine, Gap, Ending)>

fn file_of(lines: WrittenLines) -> Text {
  lines.map(((line, gap, ending)) => "{line.text(gap.text)}{ending.text()}").join("")
}

fn line_count(lines: [(WrittenLine, Gap, Ending)]) -> Int {
  lines.sum(((_, _, ending)) => 1 + ending.remark.text.count("\n"))
}

// Lines to add to these, so that each raw: item is in a recipe.
fn recipes_for_raw(lines: [WrittenLine]) -> WrittenLines {
  lines.filter_map(line => {
    :raw(name) = line else return none
    tool = WrittenStack { count: none, name: :plain }
    recipe = WrittenLine.recipe([WrittenStack { count: none, name }], [:tool(tool)], none)
    (recipe, Gap.space, Ending { remark: :nothing, line_break: :newline })
  })
}

test "each line is read as the recipe that it spells out" (drawn: WrittenLines) {
  lines = drawn + recipes_for_raw(drawn.map(((line, _, _)) => line))
  expect as_read(parse(file_of(lines))) == as_meant(lines.map(((line, _, _)) => line))
}

test "a file means what it looks like" (drawn: WrittenLines, hidden: List<helpers.Hidden>) {
  lines = drawn + recipes_for_raw(drawn.map(((line, _, _)) => line))
  text = helpers.with_hidden(file_of(lines), hidden)
  expect as_read(parse(text)) == as_meant(lines.map(((line, _, _)) => line))
}

test "the first bad line is the one that's reported" (before: WrittenLines, after: WrittenLines) {
  expect parse("{file_of(before)}A = 0 B\n{file_of(after)}C") fails BadLine {
    number,
    problem: :bad_count,
    name: none,
  } and number == line_count(before) + 1
}

type Outcome = understood(Meaning) | refused(line: Int)

fn outcome_of(text: Str) -> Outcome {
  :understood(as_read(parse(text) catch bad { return :refused(bad.number) }))
}

test "a # drops the rest of its line only if it's set apart" (line: WrittenLine, gap: Gap) {
  text = line.text(gap.text)
  rest = file_of(recipes_for_raw([line]))
  for at in 0..=text.size {
    if not text.is_boundary(at) or text[..at].count("\"") % 2 == 1 { continue }
    for (before, after) in [("", ""), (" ", ""), ("", "\t"), ("\u{a0}", "\u{3000}")] {
      head = "{text[..at]}{before}"
      tail = "{after}{text[at..]}"
      is_own_word = unicode.words("{head}#{tail}").has("#")
      is_comment = is_own_word or unicode.trim(head).is_empty()
      expect outcome_of("{head}#{tail}\n{rest}")
        == if is_comment { outcome_of("{head}\n{rest}") } else { :refused(1) }
    }
  }
}

// Each place where a line can have a name.
table Place          | line: Str {
  output             | "NAME = Ore"
  counted_output     | "3 NAME = Ore"
  later_output       | "Gear + NAME = Ore"
  ingredient         | "Gear = NAME + Ore"
  counted_ingredient | "Gear = Ore + 3 NAME @ Anvil"
  tool               | "Gear = Ore + [NAME]"
  counted_tool       | "Gear = Ore + [3 NAME]"
  raw                | "raw: NAME"
  label              | "Gear = Ore @ NAME"
}

// In quotes, a name is read in any place. Without them it means the same, or is refused.
fn check_name(name: Str, needs_quotes: Bool) {
  for place in Place.all {
    file = "Kit = \"{name}\"\n{place.line}"
    quoted = outcome_of(file.replace("NAME", "\"{name}\""))
    expect quoted is :understood(meaning) and meaning.items[1].name == as_seen(name)
    expect outcome_of(file.replace("NAME", name.replace(" ", "\u{a0}\t")))
      == if needs_quotes and place != :label { :refused(2) } else { quoted }
  }
}

test "an item's name needs quotes if it could be a count with a times sign" {
  // A * stands for the sign. The first word isn't 12, which would be the count itself.
  sign = each("x", "X", "×", "×\u{fe0e}")
  shapes: List<Str> = ["12", "*", "12*", "*12", "2*2", "Bo*", "*Ray"]
  var words: List<Str> = [shapes[each(1..shapes.size)]]
  for _ in 0..each(0..3) { words.push(shapes[each(0..shapes.size)]) }

  could_be_count = words is ["*" | "12*", _, ..] | [_, .., "*12"] | [_, .., "*", "12"]

  // × isn't a letter, so a word of it and digits is a number.
  starts_with_number = sign.starts_with("×") and words[0].has('2')
  check_name(words.join(" ").replace("*", sign), could_be_count or starts_with_number)
}

test "a times sign goes with the digits of any script" {
  check_name("４x Stick", needs_quotes: true)
  check_name("Stick ×４", needs_quotes: true)
}

test "an item's name needs quotes for some punctuation anywhere, and for some at either end" {
  for mark in `,!$%&'()*-./:;<>?\^_{|}~•“”‘’„«»–—·→◦`.chars {
    for shape in ["*", "*Log", "* Log", "Log*", "Log *"] {
      check_name(shape.replace("*", "{mark}"), needs_quotes: ",“”*-•:|<>".contains("{mark}"))
    }

    for shape in ["Log*Oak", "Log* 3 Oak", "Log * Oak", "Log 1*000"] {
      check_name(shape.replace("*", "{mark}"), needs_quotes: ",“”".contains("{mark}"))
    }
  }
}

test "no mark reaches a name, wherever it's put" (place: Place, hidden: List<helpers.Hidden>) {
  line = place.line.replace("NAME", "Oak Log")
  for mark in "*-•:|<>“”".char_list().map(char => "{char}") {
    for at in 0..=line.size {
      marked = helpers.with_hidden("{line[..at]}{mark}\u{fe0f}{line[at..]}", hidden)
      :understood(meaning) = outcome_of("Kit = Oak Log\n{marked}") else continue
      for item in meaning.items {
        expect not item.name.starts_with(mark) and not item.name.ends_with(mark)
        expect not item.name.contains("“") and not item.name.contains("”")
      }
    }
  }
}

fn WrittenLine.is_recipe_with(self, name: Spelling) -> Bool {
  :recipe(products, inputs, _) = self else return false
  products.any(stack => stack.name.item == name.item)
    or inputs.any(input => input.spelling().item == name.item)
}

test "a file is refused at the first raw: line whose item is in no recipe" (drawn: WrittenLines) {
  lines = drawn.map(((line, _, _)) => line)
  stray = lines.find_where(
    line => line is :raw(name) and not lines.any(other => other.is_recipe_with(name))
  )
  if stray is some(at) {
    expect outcome_of(file_of(drawn)) == :refused(line_count(drawn[..at]) + 1)
  } else {
    expect outcome_of(file_of(drawn)) == :understood(as_meant(lines))
  }
}

test "a raw: item may be made, used up or a tool, but not just a label" {
  expect parse("raw: Sand\n{each("Sand = A", "A = Sand", "A = [Sand]")}") succeeds
  expect outcome_of("A = B @ Sand\nraw: Sand\nraw: Clay\nraw: Sand") == :refused(2)
}
