// The state of the interface.
import ./browser { Browser }
import ./choices { Loop }

pub data App { browser: Browser, mode: Mode = :browsing }

pub type Mode = browsing | refusing(Loop) | typing_amount(Text)
