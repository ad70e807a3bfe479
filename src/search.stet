// Finds items by parts of their names, whatever the case and accents.
import text_search
import unicode
import ./book { Book, ItemId, visible }

pub type Search {
  pub readonly query: Text = "",
  pub readonly matches: Frozen<List<ItemId>>,
  pub selected: Size = 0,
  // The folded names, sorted.
  names: Frozen<List<(Text, ItemId)>>,
}

pub fn Search.new(book: Book) -> Search {
  var names = List<(Text, ItemId)>()
  for id: ItemId, item in book.items { names.push((text_search.fold(visible(item.name)), id)) }
  names.sort()
  Search { matches: Frozen.of(matching(names, "")), names: Frozen.of(names) }
}

pub fn Search.set_query(edit self, query: Str) {
  if query == @query { return }
  @query = query
  @matches = Frozen.of(matching(@names.value, query))
  @selected = 0
}

// A name has to contain every word of the query. Those that start with the query come first.
fn matching(names: [(Text, ItemId)], query: Str) -> List<ItemId> {
  folded = text_search.fold(visible(query))
  words = unicode.words(folded)
  start = words.join(" ")
  var best = List<ItemId>(), others = List<ItemId>()
  for (name, item) in names {
    if name.starts_with(start) {
      best.push(item)
    } else if words.all(word => name.contains(word)) {
      others.push(item)
    }
  }

  best + others
}
