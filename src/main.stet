// craft FILE
//
// Browses the recipes in FILE on the terminal, and prints a breakdown if one is asked for.
import cli
import io
import screen_io { ScreenIo }
import terminal
import extra/term_ui as ui
import ./app { App }
import ./book { Book }
import ./recipe_file
import ./view

// Browses a file of crafting recipes, and totals the raw materials for any item.
data Options {
  file: cli.File,  // one recipe on each line, such as: 6 Plank = Log + [Saw] @ Workbench
}

Options is cli.Cli { file as "FILE" }

// How long the program has to finish after a signal such as SIGTERM.
const time_to_stop = 5s

type Failure { message: LogLine }

fn load(path: Path) -> Book {
  text = io.read_text(path) catch e { fail Failure { message: "can't read the recipes: {e}" } }
  recipe_file.parse(text) catch bad { fail Failure { message: bad.message() } }
}

// Takes over the terminal, runs the view until it ends, and then puts the terminal back.
fn run_on_screen(edit app: App) -> ui.Ending {
  (ending, received) = terminal.full_screen(time_to_stop, screen => with ScreenIo = screen.io() {
    ui.run(
      edit app,
      ui.Options { uses_alt: false },
      (edit draft, edit provider) => with ui.View = edit provider { view.show(edit draft) },
    )
  })

  // If a signal stopped the program, it exits by that signal once main has returned.
  if received is some(signal) { Signals.exit_with_signal(signal) }
  ending
}

fn run(path: Path) -> ui.Ending {
  loaded = load(path)
  if loaded.recipes.is_empty() { fail Failure { message: "that file has no recipes" } }

  var app = App.new(loaded)

  // The screen goes to the terminal even if standard output is a file or a pipe.
  ending = terminal.take_over_output(() => run_on_screen(edit app)) catch e {
    fail Failure { message: "can't use the terminal: {e}" }
  }

  if app.page_to_print is some(page) {
    io.write_stdout(page.value.join("\n") + "\n") catch e {
      fail Failure { message: "can't print the breakdown: {e}" }
    }
  }

  ending
}

fn main() -> u8 {
  options = cli.read<Options>("craft") catch e { return cli.report(e) }
  ending = run(options.file.path()) catch failure {
    return io.report(1, "craft: {failure.message}")
  }

  match ending {
    :quit => 0
    :interrupted => 130  // as a shell reports Ctrl-C
  }
}
