// These tests run the real main on a fake terminal. Time is simulated, so waiting takes no time.
import sockets { FakeSignals }
import system { FakeDisk, FakeEnv, FakeLog, FakeStdin, FakeStdout }
import unix { FakeTerminal }
import ./helpers { backspace, down, left, right }

fn disk_with_recipes() -> FakeDisk {
  var disk = FakeDisk.new()
  disk.files["recipes.txt"] = copy helpers.workshop.bytes
  disk
}

with Env = FakeEnv { vars: Map(), arguments: ["recipes.txt"] },
  Fs, Disk = disk_with_recipes(),
  Log = FakeLog.new(),
  Signals = FakeSignals.new(),
  Stdin = FakeStdin { input: [], stays_open: true },
  Stdout, Console = FakeStdout.new(),
  Terminal = FakeTerminal.new()

// The output from the last escape code on, which is part of putting the terminal back.
fn after_screen() -> Text {
  output = Stdout.out.utf8_lossy()
  output.cut_last_text("\x1b").1 else panic("the screen didn't open")
}

test "q quits, and the terminal is put back" {
  // If the q were lost, the program would rightly keep running.
  run_as_written()
  Stdin.after(1s, "\r")
  Stdin.after(2s, "q")
  expect main() == 0 and Terminal.mode is :normal
  expect Stdout.out.contains("Pickaxe") and not Stdout.out.contains("==")
}

test "p prints the breakdown once the screen has closed" {
  run_as_written()
  Stdin.after(1s, "stick\rwp")
  expect main() == 0 and Terminal.mode is :normal
  expect Stdout.out.ends_with("=== Left over ===\n* 2 Plank\n* 3 Stick\n")
}

test "the whole page is printed, with the picks and the amount" {
  run_as_written()
  Stdin.after(1s, "stick\r/plank\t{down}{down}\r/saw\t{down}{down}\rn13\rwp")
  expect main() == 0
  expect Stdout.out.ends_with("""
    == 13 Stick ==
    * 13 Stick (16 made in all)
    ** 8 Plank (12 made in all)
    *** 2 Log
    *** 1 Saw (tool)

    === Raw materials ===
    * 2 Log
    * 1 Saw (tool)

    === Crafting order ===
    # 12 Plank from 2 Log, using Saw (2 batches)
    # 16 Stick from 8 Plank (4 batches)

    === Left over ===
    * 4 Plank
    * 1 Saw (tool)
    * 3 Stick

    """)
}

test "q prints nothing after the preview has been closed" {
  run_as_written()
  io.save("recipes.txt", helpers.chest)
  Stdin.after(1s, "chest\r{down}{right}{backspace}w{left}q")
  expect main() == 0 and Terminal.mode is :normal
  expect not after_screen().has('\n')
}

test "Ctrl-C isn't a success" {
  run_as_written()
  Stdin.after(1s, "\x03")
  expect main() == 130
}

test "the terminal is put back after SIGTERM" {
  run_as_written()  // If the signal were lost, the program would rightly keep running.
  Signals.after(1s, :term)
  _ = main()
  expect Terminal.mode is :normal and Signals.exit_signal == :term
}

test "it says so if there's no terminal" {
  Terminal.attached = false
  expect main() == 1 and Log.lines.any(line => line.contains("can't use the terminal"))
}

test "a file that can't be used is reported before the screen opens" {
  (text, message) =
    each(("A = B\nC = 0 A", "craft: line 2: a count"), ("# Empty", "has no recipes"))
  io.save("recipes.txt", text)
  expect main() == 1 and Log.lines.any(line => line.contains(message)) and Stdout.out.is_empty()
}

test "a missing file is reported" {
  io.remove("recipes.txt")
  expect main() == 1 and Log.lines.any(line => line.contains("can't read the recipes"))
}

// Why the program refuses this file, which it has to do before the screen opens.
fn refusal_of(text: Str) -> Text {
  run_as_written()
  io.save("recipes.txt", text)
  Stdin.after(1s, "\rq")  // so that the test ends if the screen does open
  expect main() == 1 and Stdout.out.is_empty()
  Log.lines.join("\n")
}

// The page that's printed for the first item that the query finds in this file.
fn page_of(text: Str, query: Str) -> Text {
  run_as_written()
  io.save("recipes.txt", text)
  Stdin.after(1s, "{query}\rwp")
  expect main() == 0
  printed = after_screen()
  "== {printed.cut_text("== ").1 else panic("there's no page")}"
}

// The raw materials on that page.
fn bill_of(text: Str, query: Str) -> List<Text> {
  page = page_of(text, query)
  rest = page.cut_text("=== Raw materials ===\n").1 else panic("there's no bill")
  rest.cut_text("\n\n").0.lines().map(line => "{line.trim_prefix("* ")}")
}

const sample_bytes: [u8] = embed "../samples/tech-pack.txt"

fn sample_pack() -> Text { sample_bytes.utf8_lossy() }

test "the example in README.md prints the page that's shown there" {
  expect page_of(sample_pack(), "wooden pickaxe") == """
    == 1 Wooden Pickaxe ==
    * 1 Wooden Pickaxe
    ** 3 Plank (8 made in all)
    *** 2 Log
    ** 2 Stick (4 made in all)
    *** 2 Plank (made above)

    === Raw materials ===
    * 2 Log

    === Crafting order ===
    # 8 Plank from 2 Log (2 batches)
    # 4 Stick from 2 Plank (1 batch)
    # 1 Wooden Pickaxe from 3 Plank + 2 Stick, at Workbench (1 batch)

    === Left over ===
    * 3 Plank
    * 2 Stick

    """
}

test "the sample pack's Quarry is totaled down to its raw materials" {
  expect bill_of(sample_pack(), "quarry").join(", ")
    == "54 Coal, 8 Cobblestone, 16 Copper Ore, 3 Diamond, 72 Iron Ore, 5 Log, 2 Oil, 6 Redstone, "
      + "8 Resin, 12 Sand, 2 Water"
}

test "case is matched without regard to language" {
  (file, query, bill) =
    each(("Bow = 3 ip\nİp = Wool", "bow", "3 ip"), ("Kit = Maße + Masse", "kit", "2 Maße"))
  expect bill_of(file, query) == [bill]
}

test "search ignores accents, so a name that's typed exactly may come second" {
  (keys, title) = each(("Pâté", "== 1 Pâte ==\n"), ("Pâté{down}", "== 1 Pâté ==\n"))
  expect page_of("Pâte = Flour\nPâté = Liver", keys).starts_with(title)
}

test "a left-to-right mark is refused" {
  expect refusal_of("Chest = 8 Plank\u{200e}")
    == "craft: line 1: a name has a control character in it"
}

test "a # that touches a word is refused" {
  line =
    each("Banner = Wool#14 + 3 Gold", "Banner = Wool #14 + 3 Gold", "Banner = Wool + 3 Gold# note")
  message = refusal_of(line)
  expect message.starts_with("craft: line 1: ")
  expect message.contains("a space on each side") and message.contains("double quotes")
}

test "a # can begin a line, or be in quotes or in a comment" {
  expect bill_of("#Banners\nBanner = \"Wool#14\" + 3 Gold # see issue #7", "banner")
    == ["3 Gold", "1 Wool#14"]
}

test "a comment ends at a vertical tab or a form feed" {
  expect bill_of("Chest = 8 Plank\n# Wood{each("\x0b", "\x0c")}4 Plank = Log", "chest") == ["2 Log"]
}

test "a vertical tab or a form feed counts toward line numbers" {
  expect refusal_of("Chest = 8 Plank\n# Wood{each("\x0b", "\x0c")}oops")
    .starts_with("craft: line 3: ")
}

test "a count that's written with a times sign is refused" {
  line = each(
    "Gear = 4x Iron Ingot",
    "Gear = 4 × Iron Ingot",
    "Gear = 4 X Iron Ingot",
    "Gear = Iron Ingot x4",
    "Gear = Iron Ingot × 4",
    "4x Gear = Iron Ingot",
    "Gear = 2 4x Cable",
    "Gear = 4× Iron Ingot",
    "Gear = 2 4× Cable",
  )
  message = refusal_of("Iron Ingot = Iron Ore\n{line}")
  expect message.starts_with("craft: line 2: ")
  expect message.contains("as in 4 Stick") and message.contains("double quotes")
}

test "other names with an x or digits are read, and so is any label" {
  line = `Kit = 2 "4x Cable" + 64k Cell + 2x2 Drawer + X-Ray Lens + Box 2 + 3 X @ 2x Press, tier 2`
  expect bill_of(line, "kit")
    == ["1 2x2 Drawer", "2 4x Cable", "1 64k Cell", "1 Box 2", "3 X", "1 X-Ray Lens"]
}

test "a comma between items is refused" {
  message = refusal_of(each("Fence = Log, 3 Stick", "Fence = Log + [Saw, Hammer]"))
  expect message.starts_with("craft: line 1: ")
  expect message.contains("+") and message.contains("double quotes")
}

test "a name in quotes can have a comma" {
  expect bill_of(`Fence = 2 "Log, Oak"`, "fence") == ["2 Log, Oak"]
}

test "a pasted bullet, arrow or curly quote is refused" {
  line = each(
    "* 4 Plank = Log",
    "** 4 Plank = Log",
    "*Plank = Log",
    "*4 Plank = Log",
    `* "Oak Plank" = Log`,
    "- 4 Plank = Log",
    "• 4 Plank = Log",
    ": 4 Plank = Log",
    "| 4 Plank = Log",
    "4 Plank => Log",
    "4 Plank <= Log",
    "4 Plank := Log",
    "4 Plank = 2 * Log",
    "4 Plank = Log + [> Saw]",
    "4 “Plank” = Log",
    "4 Plank = “Sword +1 Blade”",
    "4 Plank = “7 Up”",
    "4 Plank = “Log, Oak”",
  )
  message = refusal_of("Chest = 8 Plank\n{line}")
  expect message.starts_with("craft: line 2: ")
  expect message.contains("remove the mark") and message.contains("straight quotes")
}

test "a mark can be in straight quotes, inside a name, or in a label or a comment" {
  line = `Kit = "* Log" + "“Old” Log" + A* Chip + X-Ray Lens + AC>DC Box + mod:gear @ “Bench” ->`
  expect bill_of("{line} # * “new” ->", "kit")
    == ["1 * Log", "1 A* Chip", "1 AC&#62;DC Box", "1 mod:gear", "1 X-Ray Lens", "1 “Old” Log"]
}

test "a line from a wiki's numbered list is a comment" {
  expect bill_of("Chest = 8 Plank\n# 4 Plank = Log", "chest") == ["8 Plank"]
}

test "a name is one item however its apostrophes curl" {
  expect bill_of(helpers.alloy, "gear") == ["4 Copper", "4 Tin"]
}

const glass = "Glass = Sand\nSand = Cobblestone"

test "a misspelled raw: line is refused, with the name" {
  name = each("Snad", "Mage’s Épée")
  message = refusal_of("raw: {name}\n{glass}")
  expect message.starts_with("craft: line 1: ")
  expect message.contains(name) and message.contains("spelling")
}

test "a line that can't be read is reported before a misspelled raw: line" {
  expect refusal_of("raw: Snad\n{glass}\nPane").starts_with("craft: line 4: ")
}

test "a raw: line can come before its item's recipes, and gives the spelling" {
  expect bill_of("raw: sand\n{glass}", "glass") == ["1 sand"]
}

test "a tool's count reaches the bill" {
  expect bill_of(`Pump = Iron + [2 "3 Way Valve"] + [64k Cell]`, "pump")
    == ["2 3 Way Valve (tool)", "1 64k Cell (tool)", "1 Iron"]
}

test "a tool's count that can't be read is refused with its line" {
  tools = each(
    "[0 Saw]",
    "[2x Saw]",
    "[1 000 Saw]",
    "[2]",
    "[9223372036854775808 Saw]",
    "[2 Saw] + [3 Saw]",
    "[Saw] + [2 Saw]",
  )
  expect refusal_of("# Wood\nPlank = Log + {tools}").starts_with("craft: line 2: ")
}

test "a count before a tool is told to go inside the brackets" {
  expect refusal_of("Plank = Log + 2 [Saw]")
    .starts_with("craft: line 1: a tool's count goes inside the brackets")
}

test "a raw: line takes no count" {
  expect refusal_of("Plank = Log\nraw: 2 Log") == "craft: line 2: a raw: item takes no count"
}
