// What the screen shows, and what each key does.
part view/item

import unicode
import extra/term_ui as ui
import extra/tui { Run, Style }
import ./app { App }
import ./book { ItemId, RecipeId, Stack }
import ./browser { Browser }
import ./choices { Loop }

const muted = Style { dim: true }
const strong = Style { bold: true }
const tool_style = Style { color: :yellow }

pub fn show(edit app: App) {
  match copy app.mode {
    :browsing => item_screen(edit app)
    :refusing(refused) => {
      item_screen(edit app)
      loop_dialog(edit app, refused)
    }
  }
}

fn counted(browser: Browser, stack: Stack) -> Text {
  "{stack.count.with_commas()} {browser.book.name(stack.item)}"
}
