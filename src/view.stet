// What the screen shows, and what each key does.
part view/bill, view/find, view/item, view/preview

import unicode
import extra/term_ui as ui
import extra/tui { Run, Style }
import ./app { App }
import ./book { Count, ItemId, RecipeId, Stack }
import ./breakdown { Breakdown, Entry }
import ./browser { Browser }
import ./choices { Loop }
import ./recipe_file
import ./search { Search }
import ./wiki

const muted = Style { dim: true }
const strong = Style { bold: true }
const alarm = Style { color: :red, bold: true }
const tool_style = Style { color: :yellow }
const product_style = Style { color: :cyan }

pub fn show(edit app: App) {
  match copy app.mode {
    :browsing => item_screen(edit app)
    :finding(search) => find_screen(edit app, search)
    :previewing(page) => preview_screen(edit app, page)
    :refusing(refused) => {
      item_screen(edit app)
      loop_dialog(edit app, refused)
    }
    :typing_amount(typed) => {
      item_screen(edit app)
      amount_dialog(edit app, typed)
    }
  }
}

// The library's help leaves out the keys that its own widgets take, so this adds one of those.
fn key_help_with(key: Str, help: Str) {
  ui.row(gap: 2, () => {
    ui.styled_text([Run { text: key, style: strong }, Run { text: " {help}", style: muted }])
    ui.key_help()
  })
}

fn counted(browser: Browser, stack: Stack) -> Text {
  "{stack.count.with_commas()} {browser.book.name(stack.item)}"
}
