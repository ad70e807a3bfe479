import ./helpers
import ./recipe_file

fn found(query: Str) -> Text {
  parsed = recipe_file.parse("Iron Gear = Iron + Cast Iron + Épée")
  var search = Search.new(parsed)
  search.set_query(query)
  search.matches.value.map(item => parsed.name(item)).join(", ")
}

test "an empty query lists every item by name" {
  expect found("") == "Cast Iron, Épée, Iron, Iron Gear"
}

test "names that start with the query come first" {
  expect found("iron") == "Iron, Iron Gear, Cast Iron"
}

test "every word has to match, in any order, case and accent" {
  expect found(" ge  IR") == "Iron Gear" and found("epee") == "Épée" and found("cast gear") == ""
}

test "a name is found by how it looks" (
  in_file: List<helpers.Hidden>,
  typed: List<helpers.Hidden>,
) {
  parsed = recipe_file.parse("{helpers.with_hidden("Épée", in_file)} = Big Épée")
  var search = Search.new(parsed)
  search.set_query(helpers.with_hidden("épée", typed))
  expect search.matches.value.map(item => Int(item)) == [0, 1]
}

test "a name with several kinds of apostrophe is found once, in its first spelling" {
  parsed = recipe_file.parse(helpers.alloy)
  var search = Search.new(parsed)
  search.set_query("tinker's")
  expect search.matches.value.map(item => parsed.name(item)) == ["Tinker’s Alloy"]
  expect parsed.items.size == 4
}

test "any apostrophe finds any other" {
  in_file = each("'", "‘", "’")
  typed = each("'", "‘", "’")
  parsed =
    recipe_file.parse("Big Jack *o* Lamp = Jack *o* Lamp + Jack o Lamp".replace("*", in_file))
  var search = Search.new(parsed)
  search.set_query("jack {typed}o{typed}")
  expect search.matches.value.map(item => Int(item)) == [1, 0]
}
