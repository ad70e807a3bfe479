// The state of the interface.
import ./book { Book }
import ./browser { Browser }
import ./choices { Loop }
import ./search { Search }

pub data App { browser: Browser, mode: Mode, page_to_print: Frozen<List<Text>>? = none }

pub type Mode =
  | browsing
  | finding(Search)
  | refusing(Loop)
  | typing_amount(Text)
  | previewing(Frozen<List<Text>>)

pub fn App.new(take book: Book) -> App {
  require book.items.size > 0

  App { mode: :finding(Search.new(book)), browser: Browser.new(book) }
}
