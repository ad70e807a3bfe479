// The screen for finding an item.
part of view

fn find_screen(edit app: App, take search: Search) {
  var is_entered = false
  ui.panel("Find an item", () => {
    var query = copy search.query
    is_entered = ui.text_input("query", edit query, placeholder: "Type part of its name")
    search.set_query(query)
  })

  search.selected = matches_panel(app.browser, search.matches.value, search.selected)
  app.mode = :finding(search)
  if search.matches.value.get(search.selected) is some(item) {
    if is_entered {
      app.browser.start_over_at(item)
      app.mode = :browsing
    }

    if ui.is_pressed(:tab, help: "open, keeping the bill") {
      app.browser.step_to(item)
      app.mode = :browsing
    }
  }

  if ui.is_pressed(:escape, help: "close") { app.mode = :browsing }
  key_help_with("enter", "open and total")
}

// Returns the new selection.
fn matches_panel(browser: Browser, matches: [ItemId], take selected: Size) -> Size {
  items = browser.book.items.size.with_noun("item", "items")
  ui.panel("{matches.size.with_commas()} of {items}", () => {
    selected = ui.list("matches", matches.size, selected, takes_focus: false, at => {
      name = Run { text: browser.book.name(matches[at]) }
      ui.styled_text([name, source_run(browser, matches[at])], wraps: false)
    })
  })

  selected
}
