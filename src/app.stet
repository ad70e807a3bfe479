// The state of the interface.
import ./book { Book }
import ./browser { Browser }
import ./choices { Loop }
import ./search { Search }

pub data App { browser: Browser, mode: Mode }

pub type Mode = browsing | finding(Search) | refusing(Loop) | typing_amount(Text)

pub fn App.new(take book: Book) -> App {
  require book.items.size > 0

  App { mode: :finding(Search.new(book)), browser: Browser.new(book) }
}
