# Crafting Chain Browser

A full-screen terminal program for wiki editors. It explores a modded game's recipes in both directions, totals the raw materials for any item, and prints the breakdown as a MediaWiki list, with the crafting order and everything left over.

    stet build
    tmp/main samples/tech-pack.txt > page.txt

Type `quarry` and press Enter to see its bill. Then press `w` to preview the breakdown, and `p` to print it. Without `> page.txt`, it's printed on the terminal.

## Keys
| Key | What it does |
|-|-|
| `/` | Finds an item. Enter opens and totals it, and Tab opens it but keeps the current bill |
| Tab | Moves between what makes the item, what it makes, and the bill |
| Up, Down, Page Up, Page Down | Move within a list |
| Enter or Right, on an item | Steps into it. The bill stays as it was |
| Left or Backspace | Steps back |
| Enter, on "Make" or "Gather it" | Picks it (●). The bill shows what that added and saved |
| `t` | Totals the item that you're looking at |
| `+`, `-`, `n` | Change the amount, or type one |
| `w`, then `p` | Previews the breakdown, then prints it and quits |
| `q` | Quits without printing |

## The recipe file
    # One recipe on each line. The count on the left is the size of a batch.
    4 Plank = Log
    6 Plank = Log + [Saw] @ Workbench
    "Sword +1" = 2 Iron Ingot + Stick
    raw: Iron Ingot

- A count is digits and then a space, and is 1 if it's left out. So `4x Cable` is a name.
- `[Saw]` is a tool, which survives. `@ Workbench` is a label, which isn't counted.
- An item with no recipe is a raw material. `raw:` makes an item start as one even if it has recipes.
- Any other item starts with its first recipe that makes no loop. Picks aren't saved, so to keep one, put that recipe first.
- Put a name in double quotes if its first word is a number, or it has any of `= + @ [ ] #`.

## What's proved
In src/plan.stet, for any steps in the order that they're given:
- With the raw materials, no step runs short of an ingredient or a tool, and exactly the leftovers remain beside what you asked for. With fewer of any raw material, those steps can't be finished.
- Each step makes whole batches, and one batch fewer wouldn't make enough for the steps after it.
- Of an item that's only used as a tool, at most one is gathered, and no step makes more than one batch.

In src/choices.stet:
- No item ever depends on itself, through ingredients or tools.
- A pick is only refused with a loop that it would really make, and then nothing changes. Otherwise it sets that item's recipe, and no other's.

## What's only tested
- That the steps are the recipes you picked, each once and after those that make its inputs. This is what keeps anything craftable off the bill, and lets one branch use another's leftovers.
- Reading the file, the starting picks, search, the screens, and turning the totals into the bill and the wiki's page.

Totals are checked as they're counted, and one above 9,223,372,036,854,775,807 is reported in place of the bill.
