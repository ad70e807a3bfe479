// The screen for finding an item.
part of view

fn find_screen(edit app: App, take search: Search) {
  book = copy app.browser.book
  var is_entered = false
  ui.panel("Find an item", () => {
    var query = copy search.query
    is_entered = ui.text_input("query", edit query, placeholder: "Type part of its name")
    search.set_query(query)
  })

  matches = copy search.matches
  ui.panel(
    "{matches.value.size.with_commas()} of {book.items.size.with_noun("item", "items")}",
    () => {
      search.selected = ui.list(
        "matches",
        matches.value.size,
        search.selected,
        takes_focus: false,
        at => {
          item = matches.value[at]
          ui.styled_text(
            [Run { text: book.name(item) }, source_run(app.browser, item)],
            wraps: false,
          )
        },
      )
    },
  )

  app.mode = :finding(search)
  if matches.value.get(search.selected) is some(item) {
    if is_entered {
      app.browser.start_over_at(item)
      app.mode = :browsing
    }

    if ui.is_pressed(:tab, help: "open, keeping the bill") {
      app.browser.step_to(item)
      app.mode = :browsing
    }
  }

  if ui.is_pressed(:escape, help: "close") { app.mode = :browsing }
  key_help_with("enter", "open and total")
}
