// Reads a file of recipes, which has lines like these:
//
//     4 Torch = Coal + Stick                           # a comment
//     Iron Plate = 2 Iron Ingot + [Hammer] @ Anvil
//     Tome = Book + [15 Bookshelf]
//     2 Iron Dust + Gold Dust = Iron Ore
//     raw: Iron Ingot
import unicode
import ./book { Book, Count, ItemId, Recipe, Stack, visible }

pub table Problem | message: LogLine {
  not_a_recipe    | "expected a recipe with one =, such as: 4 Plank = Log"
  bad_count       | "a count is written in digits, from 1 to 9223372036854775807"
  times_sign      | "write a count as in 4 Stick, with no x or ×, or put the name in double quotes"
  needless_count  | "a raw: item takes no count"
  count_outside   | "a tool's count goes inside the brackets, as in [15 Bookshelf]"
  counts_differ   | "a tool is listed twice with different counts, so keep just one"
  missing_name    | "a name is missing"
  stray_symbol    | "a name with any of = + @ [ ] # goes in double quotes, and can't contain one"
  stray_hash      | "a comment's # needs a space on each side, and a name with # goes in double quotes"
  stray_comma     | "a name with a comma goes in double quotes, and a list uses +: A + [B] + [C]"
  stray_mark      | "remove the mark (* - • : | < > “ ”), or put the name in straight quotes"
  unsafe_name     | "a name has a control character in it"
  unclosed_quote  | "a double quote isn't closed"
  unused_raw      | "fix the spelling or remove the line, since no recipe has this raw: item"
}

pub data BadLine { number: Int, problem: Problem, name: Text? = none }

pub fn BadLine.message(self) -> LogLine {
  if @name is some(name) { return "line {@number}: {@problem.message}: {name}" }
  "line {@number}: {@problem.message}"
}

const symbols = ascii_set("=+@[]#\"")
const times_signs: List<Text> = ["x", "X", "×"]
const bullets_and_arrows: List<Text> = ["*", "-", "•", ":", "|", "<", ">"]

pub fn parse(text: Str) -> Book {
  var book = Book.new()
  var first_lines = List<Int>()  // For each item, the number of the first line that names it.
  for index, line in with_lf_breaks(without_strays(text)).lines() {
    add_line(edit book, line) catch problem { fail BadLine { number: index + 1, problem } }
    first_lines.grow_to(book.items.size, index + 1)
  }

  // Only a raw: line can name an item that's in no recipe.
  for at, item in book.items {
    if item.used_in.is_empty() and item.recipes().is_empty() {
      fail BadLine { number: first_lines[at], problem: :unused_raw, name: item.name }
    }
  }

  book
}

// `Str.lines` only knows LF and CR LF, so a comment would run on through any other line break.
fn with_lf_breaks(take text: Text) -> Text {
  for line_break in ["\r\n", "\r", "\x0b", "\x0c", "\u{85}", "\u{2028}", "\u{2029}"] {
    text = text.replace(line_break, "\n")
  }

  text
}

// Pasted text and joined files bring characters that can't be seen, which mustn't change how a line
// is read. One that follows a letter or symbol outside ASCII is kept, since it may shape that, as
// in Persian or an emoji. So is one that's unsafe to print, for `parse_name` to refuse.
fn without_strays(text: Str) -> Text {
  var kept = "", may_be_shaped = false
  for char in text.chars {
    if unicode.is_default_ignorable(char) and not may_be_shaped and not char.is_unsafe_to_print() {
      continue
    }

    kept.push_char(char)
    may_be_shaped = Int(char) > 127 and not char.is_space()
  }

  kept
}

fn add_line(edit book: Book, line: Str) {
  content = unicode.trim(without_comment(line))
  if content.is_empty() { return }
  if content.count("\"") % 2 == 1 { fail Problem.unclosed_quote }

  if split_outside_quotes(content, '=') is [made, needed] {
    recipe = parse_recipe(edit book, made, needed)
    book.add_recipe(recipe)
  } else {
    name = content.strip_prefix("raw:") else fail Problem.not_a_recipe
    item = parse_uncounted(edit book, name)
    book.mark_raw(item)
  }
}

// A # that touches a word may be part of a name, as in "Wool #14", unless it begins the line.
fn without_comment(line: Str) -> Str {
  before = split_outside_quotes(line, '#')[0]
  after = line[before.size..].strip_prefix("#") else return line
  touches_word = not unicode.split_suffix_where(before, is_in_word).1.is_empty()
    or not unicode.split_prefix_where(after, is_in_word).0.is_empty()
  if touches_word and not unicode.trim(before).is_empty() { fail Problem.stray_hash }
  before
}

fn parse_recipe(edit book: Book, made: Str, needed: Str) -> Recipe {
  var products = List<Stack>()
  for product in split_outside_quotes(made, '+') {
    add_stack(edit products, parse_stack(edit book, product))
  }

  var recipe = Recipe { products }
  parts = split_outside_quotes(needed, '@')
  if parts.size > 2 { fail Problem.stray_symbol }
  if parts is [_, station] { recipe.station = parse_name(station) }

  for input in split_outside_quotes(parts[0], '+') {
    if enclosed(input, "[", "]") is some(tool) {
      add_tool(edit recipe.tools, parse_stack(edit book, tool))
    } else if has_count_outside(input) {
      fail Problem.count_outside
    } else {
      add_stack(edit recipe.ingredients, parse_stack(edit book, input))
    }
  }

  recipe
}

// An item may be listed once for each slot of a crafting grid, so repeats are added up.
fn add_stack(edit stacks: List<Stack>, stack: Stack) {
  if edit stacks.first_where(listed => listed.item == stack.item) is some(earlier) {
    earlier.count = earlier.count.checked_add(stack.count) else fail Problem.bad_count
  } else {
    stacks.push(stack)
  }
}

fn add_tool(edit tools: List<Stack>, tool: Stack) {
  earlier = tools.first_where(listed => listed.item == tool.item) else return tools.push(tool)
  if earlier.count != tool.count { fail Problem.counts_differ }
}

// As in "15 [Bookshelf]".
fn has_count_outside(input: Str) -> Bool {
  input.has('[')
    and split_outside_quotes(input, '[') is [before, _]
    and is_number(unicode.trim(before))
}

fn parse_stack(edit book: Book, text: Str) -> Stack {
  (count, name) = split_count(text)
  Stack { item: book.find_or_add(parse_item_name(name)), count: count else 1 }
}

fn parse_uncounted(edit book: Book, text: Str) -> ItemId {
  (none, name) = split_count(text) else fail Problem.needless_count
  book.find_or_add(parse_item_name(name))
}

fn split_count(text: Str) -> (Count?, Str) {
  (word, rest) = split_first_word(text)
  if not is_number(word) { return (none, text) }

  // Otherwise "1 000 Stone" would be one of an item that's named "000 Stone".
  if is_number(split_first_word(rest).0) { fail count_problem(rest) }
  count = parse_count(word) else fail count_problem(text)
  (count, rest)
}

// × isn't a letter, so "4× Stick" begins with a number, but needs the same advice as "4x Stick".
// Likewise "*4 Stick" has a bullet, though "-4 Stick" has a count that's too small.
fn count_problem(text: Str) -> Problem {
  if has_times_count(text) { return :times_sign }
  if has_stray_mark(split_first_word(text).0.trim_prefix("-")) { :stray_mark } else { :bad_count }
}

fn split_first_word(text: Str) -> (Str, Str) {
  unicode.split_prefix_where(unicode.trim(text), is_in_word)
}

fn is_in_word(char: Char) -> Bool { not char.is_space() }

// A word such as 1.5, ½, -2 or 1,000 is a mistaken count, but one such as 64k begins a name.
fn is_number(word: Str) -> Bool {
  chars = word.char_list()
  chars.any(is_numeral) and not chars.any(unicode.is_letter) and not word.starts_with("\"")
}

fn is_numeral(char: Char) -> Bool { unicode.category(char) is :decimal_number | :other_number }

pub fn parse_count(digits: Str) -> Count? { Count.of(try digits.parse_digits(10)) }

// Unlike a station's name, an item's needs quotes if it could be a slip that changes the bill.
fn parse_item_name(text: Str) -> Text {
  if enclosed(text, "\"", "\"") is not none { return parse_name(text) }
  if has_stray_mark(text) { fail Problem.stray_mark }

  name = parse_name(text)
  if name.has(',') { fail Problem.stray_comma }
  if has_times_count(name) { fail Problem.times_sign }
  name
}

// As in a pasted "* 4 Plank" or "“Oak Log”", or what's left of the arrow in "Plank => Log".
fn has_stray_mark(text: Str) -> Bool {
  seen = visible(text)
  name = unicode.trim(seen)
  bullets_and_arrows.any(mark => name.starts_with(mark) or name.ends_with(mark))
    or name.contains("“")
    or name.contains("”")
}

// As in "4x Stick", "Stick x4", "Stick × 4", or what follows the 4 in "4 × Stick".
fn has_times_count(name: Str) -> Bool {
  if not times_signs.any(sign => name.contains(sign)) { return false }  // saves a copy

  seen = visible(name)
  (first_word, rest) = split_first_word(seen)
  (_, after_digits) = unicode.split_prefix_where(first_word, unicode.is_digit)
  if times_signs.has(after_digits) and not rest.is_empty() { return true }

  (front, digits) = unicode.split_suffix_where(seen, unicode.is_digit)
  not digits.is_empty() and unicode.words(front) is [_, .., word] and times_signs.has(word)
}

fn parse_name(text: Str) -> Text {
  quoted = enclosed(text, "\"", "\"")
  has_stray = if quoted is some(inner) { inner.has('"') } else { text.find_in(symbols) is not none }
  if has_stray { fail Problem.stray_symbol }

  name = unicode.words(quoted else text).join(" ")
  if name.is_empty() { fail Problem.missing_name }
  if name.char_list().any(char => char.is_unsafe_to_print()) { fail Problem.unsafe_name }
  name
}

fn enclosed(text: Str, opening: Str, closing: Str) -> Str? {
  (try unicode.trim(text).strip_prefix(opening)).strip_suffix(closing)
}

fn split_outside_quotes(text: Str, separator: u8) -> List<Str> {
  var parts = List<Str>(), start = 0, is_quoted = false
  for at, byte in text.bytes {
    if byte == '"' { is_quoted = not is_quoted }
    if byte == separator and not is_quoted {
      parts.push(text[start..at])
      start = at + 1
    }
  }

  parts.push(text[start..])
  parts
}
