// The bill beside the main screen, and the keys that say what it's for.
part of view

// `change` is what the last pick added to the entry's count.
type BillRow = heading(Text) | entry(Entry, change: Int)

fn bill_panel(edit browser: Browser) {
  ui.panel("Bill for {counted(browser, browser.goal)}", width: :fill, height: :fill, () => {
    match copy browser.totals {
      :counted(totals) => bill_list(edit browser, totals.value)
      :too_many(item) => ui.text(too_many_message(browser, item), style: alarm)
    }
  })
}

fn too_many_message(browser: Browser, item: ItemId) -> Text {
  "That takes more {browser.book.name(item)} than can be counted. Lower the amount, or pick another recipe."
}

fn bill_list(edit browser: Browser, totals: Breakdown) {
  rows = bill_rows(totals, browser.earlier_raw?.value else totals.raw)
  width = (totals.raw + totals.leftovers).map(entry => entry.count.with_commas().size).max() else 0
  selected = ui.list("bill", rows.size, browser.here.bill_row, at => {
    match rows[at] {
      :heading(title) => ui.label(title, style: strong)
      :entry(entry, change) => bill_line(browser, entry, change, width)
    }
  })

  browser.here.bill_row = selected

  if rows[selected] is :entry(entry, _) and is_opening() {
    browser.step_to(entry.item)
    ui.focus("made by")
  }
}

// What the last pick made needless stays on the bill as a 0, so that its going is seen.
fn bill_rows(totals: Breakdown, earlier_raw: [Entry]) -> List<BillRow> {
  earlier_counts = Map.of(earlier_raw, entry => (entry.item, entry.count))
  needed = Set.of(totals.raw.map(entry => entry.item))
  var rows: List<BillRow> = [:heading("Raw materials")]
  for entry in totals.raw {
    rows.push(:entry(entry, entry.count - (earlier_counts.get(entry.item) else 0)))
  }

  for entry in earlier_raw {
    if not needed.has(entry.item) { rows.push(:entry(Entry { ..entry, count: 0 }, -entry.count)) }
  }

  if not totals.leftovers.is_empty() { rows.push(:heading("Left over")) }
  for entry in totals.leftovers { rows.push(:entry(entry, 0)) }
  rows
}

fn bill_line(browser: Browser, entry: Entry, change: Int, width: Size) {
  count = entry.count.with_commas().pad_start(width)
  note = if entry.is_tool { " (tool)" } else { "" }
  style = if entry.count == 0 { muted } else if entry.is_tool { tool_style } else { Style {} }
  ui.row(() => {
    ui.label("  {count} {browser.book.name(entry.item)}{note}", style: style, width: :fill)
    if change > 0 {
      ui.label(" +{change.with_commas()}", style: Style { color: :red })
    }

    if change < 0 {
      ui.label(" {change.with_commas()}", style: Style { color: :green })
    }
  })
}

fn goal_keys(edit app: App) {
  is_goal = app.browser.here.item == app.browser.goal.item
  if not is_goal and ui.is_pressed(:char('t'), help: "total") { app.browser.total_this_item() }
  if ui.is_pressed(:char('n'), help: "amount") { app.mode = :typing_amount("") }
  if ui.is_pressed(:char('+')) { change_amount(edit app.browser, 1) }
  if ui.is_pressed(:char('-')) { change_amount(edit app.browser, -1) }
}

fn change_amount(edit browser: Browser, change: Int) {
  sum = browser.goal.count.checked_add(change) else return
  if Count.of(sum) is some(count) { browser.set_amount(count) }
}

fn amount_dialog(edit app: App, take typed: Text) {
  ui.dialog("amount", "How many {app.browser.book.name(app.browser.goal.item)}?", () => {
    is_entered = ui.text_input("count", edit typed)
    app.mode = :typing_amount(typed)
    count = recipe_file.parse_count(typed.trim())
    if count is none and not typed.is_empty() {
      ui.text("Type a whole number, from 1 to {Int.max_value()}.", style: alarm)
    }

    if is_entered and count is some(amount) {
      app.browser.set_amount(amount)
      app.mode = :browsing
    }

    if ui.is_pressed(:escape, help: "cancel") { app.mode = :browsing }
    ui.key_help()
  })
}
