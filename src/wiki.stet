// Writes a breakdown in MediaWiki's markup.
import ./book { Book, ItemId }
import ./breakdown { Breakdown, Entry, Row, inputs_of }
import ./step { Step }

pub fn page(book: Book, breakdown: Breakdown) -> List<Text> {
  var lines: List<Text> = ["== {counted(book, breakdown.goal.item, breakdown.goal.count)} =="]
  for row in breakdown.outline() { lines.push(outline_line(book, breakdown.steps, row)) }
  lines += section("Raw materials", breakdown.raw.map(entry => entry_line(book, entry)))
  lines += section("Crafting order", breakdown.steps.map(step => step_line(book, step)))
  lines += section("Left over", breakdown.leftovers.map(entry => entry_line(book, entry)))
  lines
}

fn section(title: Str, lines: [Text]) -> List<Text> {
  var titled: List<Text> = ["", "=== {title} ==="]
  if lines.is_empty() { titled.push("Nothing.") } else { titled.extend(lines) }
  titled
}

fn outline_line(book: Book, steps: [Step], row: Row) -> Text {
  var notes = List<Text>()
  if row.entry.is_tool { notes.push("tool") }
  if row.source is :crafted(at) | :made_with(at, _) {
    made = steps[at].made(row.entry.item)
    if made != row.entry.count or not row.credits.is_empty() {
      notes.push("{made.with_commas()} made in all")
    }
  }

  match row.source {
    :made_with(_, other) => notes.push("made above with {escaped(book.name(other))}")
    :shown_above => notes.push("made above")
    :by_products_above => notes.push("see above")
    :crafted(_) | :no_step => {}
  }

  for credit in row.credits {
    making = credit.making.map(item => escaped(book.name(item)))
    notes.push("{credit.count.with_commas()} from making {making.join(" + ")}")
  }

  line = "{"*".repeat(row.depth + 1)} {counted(book, row.entry.item, row.entry.count)}"
  if notes.is_empty() { line } else { "{line} ({notes.join(", ")})" }
}

fn entry_line(book: Book, entry: Entry) -> Text {
  "* {counted(book, entry.item, entry.count)}{if entry.is_tool { " (tool)" } else { "" }}"
}

fn step_line(book: Book, step: Step) -> Text {
  ingredients = inputs_of(step)
    .filter(input => not input.is_tool)
    .map(input => counted(book, input.item, input.count))
  tools = step.recipe.tools.map(tool => "{tool.count_if_several()}{escaped(book.name(tool.item))}")
  products = step.recipe.products.map(stack => counted(book, stack.item, step.made(stack.item)))
  var line = "# {products.join(" + ")}"
  if not ingredients.is_empty() { line.add(" from {ingredients.join(" + ")}") }
  if not tools.is_empty() { line.add(", using {tools.join(" + ")}") }
  if step.recipe.station is some(station) { line.add(", at {escaped(station)}") }
  line.add(" ({step.batches.with_noun("batch", "batches")})")
  line
}

fn counted(book: Book, item: ItemId, count: Int) -> Text {
  "{count.with_commas()} {escaped(book.name(item))}"
}

// Keeps a name from being read as a link, a template, a tag, italics, a signature or a magic word.
fn escaped(name: Str) -> Text {
  var text = "", previous = ' '
  for char in name.chars {
    is_markup = char is '&' | '<' | '>' | '[' | ']' | '{' | '}' | '|'
      or (char == previous and char is '\'' | '~' | '_')
    if is_markup { text.add("&#{Int(char)};") } else { text.push_char(char) }
    previous = char
  }

  text
}
