// The main screen: one item, with what makes it and what it makes.
part of view

fn item_screen(edit app: App) {
  trail_line(app.browser)
  ui.row(() => {
    ui.column(width: :fill, () => {
      made_by_panel(edit app)
      used_in_panel(edit app.browser)
    })

    bill_panel(edit app.browser)
  })

  if ui.is_pressed(:left, help: "back") or ui.is_pressed(:backspace) { app.browser.step_back() }
  if ui.is_pressed(:char('/'), help: "find") {
    app.mode = :finding(Search.new(app.browser.book.value))
  }

  goal_keys(edit app)
  preview_key(edit app)
  if ui.is_pressed(:char('q'), help: "quit") { ui.quit() }
  key_help_with("tab", "next list")
}

fn trail_line(browser: Browser) {
  names = (browser.trail + [browser.here]).map(visit => browser.book.name(visit.item))
  ui.with_size(height: :fixed(1), (columns, _) => {
    ui.label(unicode.truncate_start(" {names.join(" › ")}", columns), style: strong)
  })
}

type MadeByRow = recipe(RecipeId) | ingredient(Stack) | tool(Stack) | other_product(Stack) | gather

fn made_by_rows(browser: Browser) -> List<MadeByRow> {
  var rows = List<MadeByRow>()
  for id in browser.book.items[browser.here.item].recipes() {
    rows.push(:recipe(id))
    for stack in browser.book.recipes[id].ingredients { rows.push(:ingredient(stack)) }
    for tool in browser.book.recipes[id].tools { rows.push(:tool(tool)) }
    for stack in browser.book.recipes[id].products {
      if stack.item != browser.here.item { rows.push(:other_product(stack)) }
    }
  }

  rows.push(:gather)
  rows
}

fn made_by_panel(edit app: App) {
  item = app.browser.here.item
  rows = made_by_rows(app.browser)
  ui.panel("What makes {app.browser.book.name(item)}", height: :weighted(3), () => {
    selected = ui.list("made by", rows.size, app.browser.here.made_by_row, at => {
      ui.styled_text(made_by_runs(app.browser, rows[at]), wraps: false)
    })

    app.browser.here.made_by_row = selected

    match rows[selected] {
      :recipe(id) => if ui.is_pressed(:enter, help: "pick") {
        app.browser.pick(item, id) catch refused { app.mode = :refusing(refused) }
      }
      :gather => if ui.is_pressed(:enter, help: "pick") { app.browser.gather(item) }
      :ingredient(stack) | :tool(stack) | :other_product(stack) => if is_opening() {
        app.browser.step_to(stack.item)
      }
    }
  })
}

fn is_opening() -> Bool { ui.is_pressed(:enter, help: "open") or ui.is_pressed(:right) }

fn made_by_runs(browser: Browser, row: MadeByRow) -> List<Run> {
  match row {
    :recipe(id) => {
      recipe = browser.book.recipes[id]
      title = Run {
        text: "Make {recipe.batch_size(browser.here.item).with_commas()}",
        style: strong,
      }

      [pick_mark(browser.is_picked(browser.here.item, id)), title, station_run(recipe)]
    }
    :ingredient(stack) => [
      Run { text: "    {counted(browser, stack)}" },
      source_run(browser, stack.item),
    ]
    :tool(tool) => [
      Run {
        text: "    {tool.count_if_several()}{browser.book.name(tool.item)} (tool)",
        style: tool_style,
      },
      source_run(browser, tool.item),
    ]
    :other_product(stack) => [
      Run { text: "    also gives {counted(browser, stack)}", style: product_style },
    ]
    :gather => [
      pick_mark(browser.is_gathered(browser.here.item)),
      Run { text: "Gather it", style: strong },
    ]
  }
}

fn pick_mark(is_picked: Bool) -> Run {
  if is_picked { Run { text: "● ", style: Style { color: :green } } } else { Run { text: "○ " } }
}

fn station_run(recipe: book.Recipe) -> Run {
  Run { text: if recipe.station is some(station) { " at {station}" } else { "" } }
}

// Says whether it's worth stepping down into an item.
fn source_run(browser: Browser, item: ItemId) -> Run {
  recipes = browser.book.items[item].recipes().size
  text = if browser.is_gathered(item) {
    "  raw"
  } else if recipes > 1 {
    "  {recipes} recipes"
  } else {
    ""
  }

  Run { text, style: muted }
}

fn used_in_panel(edit browser: Browser) {
  book = copy browser.book
  item = book.items[browser.here.item]
  rows = item.used_in.flat_map(id => book.recipes[id].products.map(product => (id, product)))
  ui.panel("What {item.name} makes", height: :weighted(2), () => {
    if item.used_in.is_empty() { ui.label("No recipe needs it.", style: muted) }
    selected = ui.list("used in", rows.size, browser.here.used_in_row, at => {
      ui.styled_text(used_in_runs(browser, rows[at].0, rows[at].1), wraps: false)
    })

    browser.here.used_in_row = selected

    if rows.get(selected) is some((_, product)) and is_opening() { browser.step_to(product.item) }
  })
}

fn used_in_runs(browser: Browser, id: RecipeId, product: Stack) -> List<Run> {
  recipe = browser.book.recipes[id]
  var runs: List<Run> = [
    pick_mark(browser.is_picked(product.item, id)),
    Run { text: counted(browser, product) },
  ]
  if recipe.ingredients.first_where(stack => stack.item == browser.here.item) is some(used) {
    runs.push(Run { text: "  takes {used.count.with_commas()}", style: muted })
  }

  if recipe.tools.first_where(stack => stack.item == browser.here.item) is some(tool) {
    runs.push(Run { text: "  {tool.count_if_several()}as a tool", style: tool_style })
  }

  runs.push(Run { ..station_run(recipe), style: muted })
  runs
}

fn loop_dialog(edit app: App, refused: Loop) {
  names = refused.items.map(item => "{app.browser.book.name(item)}")
  ui.dialog("loop", "That recipe is refused", () => {
    ui.text("{names[0]} would depend on itself:", style: alarm)
    for at in 1..names.size { ui.text("  {names[at - 1]} needs {names[at]}") }
    ui.label("")
    if ui.is_pressed(:escape, help: "close") or ui.is_pressed(:enter) { app.mode = :browsing }
    ui.key_help()
  })
}
