fn names(text: Str) -> List<Text> { parse(text).items.map(item => item.name) }

fn problem_in(line: Str) -> Problem? {
  _ = parse(line) catch bad { return bad.problem }
  none
}

test "a recipe has a batch size, ingredients, tools and a station" {
  book = parse("3 Plate = 2 Ingot + [Hammer] + Flux @ Iron Anvil  # by hand")
  recipe = book.recipes[0]
  expect book.name(recipe.output.item) == "Plate" and recipe.output.count == 3
  expect recipe.ingredients.map(stack => "{stack.count} {book.name(stack.item)}")
    == ["2 Ingot", "1 Flux"]
  expect recipe.tools.map(tool => book.name(tool)) == ["Hammer"]
  expect recipe.station == "Iron Anvil"
}

test "items are linked to what makes them and what they make" {
  book = parse("4 Plank = Log\n6 Plank = Log + [Saw]\nSaw = Plank + [Plank]")
  links = book.items.map(item => "{item.name} {item.made_by.size} {item.used_in.size}")
  expect links == ["Plank 2 1", "Log 0 2", "Saw 1 1"]
}

test "repeated ingredients add up, and repeated tools don't" {
  book = parse("Stick = Plank + 2 plank + [Saw] + [saw]")
  expect book.recipes[0].ingredients.map(stack => stack.count) == [3]
  expect book.recipes[0].tools.size == 1
}

test "case, spacing, a byte-order mark and CR LF make no new items" {
  expect names("\u{feff}Épée = 2\tIron  Bar\r\n\r\nX=éPÉE+iron bar") == ["Épée", "Iron Bar", "X"]
  expect names("A = 2\u{a0}Iron\u{a0}Bar + Iron Bar") == ["A", "Iron Bar"]
}

test "a name can have digits, or symbols if it's quoted" {
  expect names(`64k Cell = 2 "Sword +1 [#=@]" + "7 Up" # it's 5" long`)
    == ["64k Cell", "Sword +1 [#=@]", "7 Up"]
}

test "an item can be marked as raw" {
  expect parse("9 Gem = Block\nraw: gem").items.map(item => item.is_marked_raw) == [true, false]
}

test "a mistake is reported with its line" {
  expect parse("# Wood\n\nPlank") fails BadLine { number: 3, problem: :not_a_recipe }
  expect problem_in("A = B = C") == :not_a_recipe
  expect problem_in("A + B = C") == :several_outputs
  expect problem_in("A = [2 Saw]") == :needless_count
  expect problem_in("A = B\x1b") == :unsafe_name
  expect problem_in(`A = "B + C`) == :unclosed_quote
}

test "a mistaken count never becomes part of a name" {
  count = each("0", "-2", "1.5", "1,000", "50%", "9223372036854775808", "9223372036854775807 B +")
  expect problem_in("A = {count} B") == :bad_count
}

test "every part needs a name" {
  expect problem_in(each("= B", "A =", "A = B +", "A = 2", "A = []", "A = B @", "raw:"))
    == :missing_name
}

test "a symbol in the wrong place is refused" {
  line = each("A = [Saw", "A = 2 [Saw]", "[A] = B", "A = B @ C + D", "A = B @ C @ D", `A = "B" "C"`)
  expect problem_in(line) == :stray_symbol
}

test "no line makes the reader panic" (picks: List<u8>) {
  pieces: List<Str> = ["é", "B", " ", "2", "=", "+", "@", "[", "]", "#", "\"", "raw:"]
  _ = problem_in(picks.map(pick => pieces[pick % pieces.size]).join(""))
}
