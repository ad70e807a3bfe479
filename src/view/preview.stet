// The screen that shows the wiki's page before it's printed.
part of view

fn preview_key(edit app: App) {
  if app.browser.totals is :counted(totals) and ui.is_pressed(:char('w'), help: "wiki") {
    app.mode = :previewing(Frozen.of(wiki.page(app.browser.book.value, totals.value)))
  }
}

fn preview_screen(edit app: App, page: Frozen<List<Text>>) {
  ui.panel("Breakdown for the wiki", () => {
    ui.scroll_list("page", page.value.size, at => {
      line = page.value[at]
      ui.text(line, style: Style { bold: line.starts_with("=") })
    })
  })

  if ui.is_pressed(:char('p'), help: "print and quit") {
    app.page_to_print = page
    ui.quit()
  }

  if ui.is_pressed(:escape, help: "close") or ui.is_pressed(:left) { app.mode = :browsing }
  ui.key_help()
}
