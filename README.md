# Crafting Chain Browser

A full-screen terminal program for wiki editors. It explores a modded game's recipes in both directions, totals the raw materials for any item, and prints the breakdown as a MediaWiki list, with the crafting order and everything left over.

    stet build
    tmp/main samples/tech-pack.txt > page.txt

Type `quarry` and press Enter to see its bill. Then press `w` to preview the breakdown, and `p` to print it. Without `> page.txt`, it's printed on the terminal.

## Keys
| Key | What it does |
|-|-|
| `/` | Finds an item. Enter opens and totals it, and Tab opens it but keeps the current bill |
| Tab | Moves between what makes the item, what it makes, and the bill |
| Up, Down, Page Up, Page Down | Move within a list |
| Enter or Right, on an item | Steps into it. The bill stays as it was |
| Left or Backspace | Steps back |
| Enter, on "Make" or "Gather it" | Picks it (●). The bill shows what that added and saved |
| `t` | Totals the item that you're looking at |
| `+`, `-`, `n` | Change the amount, or type one |
| `w`, then `p` | Previews the breakdown, then prints it and quits |
| `q` | Quits without printing |

## The recipe file
    # One recipe on each line. The count on the left is the size of a batch.
    4 Plank = Log
    6 Plank = Log + [Saw] @ Workbench
    "Sword +1" = 2 Iron Ingot + Stick
    raw: Iron Ingot

- A recipe makes one kind of item.
- A count is digits and then a space, and is 1 if it's left out. So `64k Cell` is a name.
- `[Saw]` is a tool, which survives. `@ Workbench` is a label, which isn't counted.
- An item with no recipe is a raw material. `raw:` makes an item start as one even if it has recipes. Some recipe in the file has to make that item, use it up or use it as a tool, or the `raw:` line is bad.
- Any other item starts with its first recipe that makes no loop. Picks aren't saved, so to keep one, put that recipe first, and do the same or use `raw:` for any item that would make a loop with it.
- Outside quotes, `#` starts a comment if it's the first thing on its line, or has white space before it and white space or the line's end after it. Any other, as in `Wool#14` or `Wool #14`, makes a bad line.
- Put a name in double quotes if its first word is a number, or it has any of `= + @ [ ] #`.
- An item's name also needs quotes if it has a comma, or looks like a count with x, X or ×, as `4x Cable`, `× Cable`, `Stick x2` and `Stick × 2` do. `2x2 Drawer`, `X-Ray Lens`, `Box 2` and `X` don't, and nor does a label.

A bad line stops the program before the screen opens, with its number and what's wrong.

## Limits, and what to do about them
### Tools
- **The bill includes making each tool, once.** To leave out a tool's materials, pick "Gather it" for the tool, or give it a `raw:` line.
- **An item is crafted in one step, even if that costs a tool.** With `Feast = Pie + Kiln`, `Pie = Kiln + [Oven]` and `Kiln = Oven`, a Feast takes 3 Ovens, though making the second Kiln after the Pie would take 2. To split the batches, give the later one its own name: `Feast = Pie + Second Kiln` and `Second Kiln = Oven`.
- **If only one of two tools can be saved, it may be the cheaper one,** since there are no prices. A spare from a batch is used first. Otherwise a tool is saved before one that it's made from, and then the tool that's used nearest the goal is. With `Pin = Saw + [File]` and `Rod = File + [Saw]`, `Set = Pin + Rod` takes 2 Saws and a File, but `Set = Rod + Pin` takes 2 Files and a Saw. So try the ingredients in another order, and compare the bills.

### Recycling
**Where a material can be recycled from its product, the item that's made in the largest batches is gathered,** unless another recipe reaches raw materials. That suits a gem and its block. But with `8 Glass = 8 Sand + Coal` and `Sand = Glass`, it makes Glass the raw material. Add `raw: Sand` to the file, or for one session pick "Gather it" for Sand and then the recipe for Glass.

### Slips
Only the slips under "The recipe file" are refused. These give no warning:
- **A misspelled ingredient or tool is a new raw material.** So is a count in another form, such as `x4 Stick`, `Stick 4x` or `Stick (4)`. Before you publish a bill, read it for odd names and for items that should have been crafted, and correct them in the file.
- **`Sword +1 Blade` is two ingredients.** Write `"Sword +1 Blade"`.
- **`Wool # 14 + 3 Gold` is one Wool and a comment.** Write `"Wool # 14" + 3 Gold`.
- **Nothing after `@` is counted,** as in `Fence = Log @ Bench, 3 Stick`. Put the label last.

## What's proved
The proofs start from the recipes as they were read, and end at the totals that the screen and the page are drawn from. They cover each call that returns.

The steps, in src/order.stet and src/plan.stet:
- They're the picked recipes for your item and for all that it depends on, and no others. Each comes once, after those that make its inputs.
- The bill has just the items that are needed and have no picked recipe.

The counts, in src/plan.stet:
- With the raw materials, no step runs short of an ingredient or a tool, and exactly the leftovers remain beside what you asked for. With fewer of any raw material, those steps can't be finished in that order.
- Each step makes one or more whole batches, and one batch fewer wouldn't make enough for the steps after it.
- An item that's only used as a tool is obtained once in the whole plan: either one is gathered, or one batch is made.
- All that's left over of an item is less than a batch if it's crafted, and one more if it's a tool.

The picks, in src/choices.stet and src/browser.stet:
- No item ever depends on itself, through ingredients or tools.
- A pick is only refused with a loop that it would really make, and then nothing changes. Otherwise it sets that item's recipe, and no other's. So does "Gather it". Stepping around and changing the amount leave the picks alone.

The session, in src/browser.stet and src/breakdown.stet:
- Its totals are never out of date. Unless they're too large to count, they're the plan for the current item, amount and picks, with each raw material and leftover listed once and with the plan's count.

## What's only tested
- **That a tool which is also an ingredient is saved where it can be.** On drawn packs, no other order of the steps takes fewer of one item without taking more of another (src/order.tests). That doesn't make it the cheapest bill (see Limits). Whichever order is chosen, the proofs above hold.
- **Reading the file.** Drawn recipes are written out in many spellings, with any line breaks and invisible characters, and have to read back the same (src/recipe_file.tests).
- **Refusing slips.** A # is put at every place outside quotes in drawn lines, names with times signs and commas are tried in every part of a line, with and without quotes, and drawn files have `raw:` lines that no recipe matches (src/recipe_file.tests).
- **The keys, the bill on the screen and the printed page,** including the nested list, the "(tool)" marks and what a pick changed. Drawn runs of picks, refusals and amounts are compared with a slow model (src/app.tests).
- **That a total is only called too large when it is.** Those runs check this too.
- **That the program finishes without a panic.** Packs of 100,000 recipes go through the built program (test/large.py), which also checks that loops in a pack don't hold up the start. A plan with 20,000 steps and 1,000 tools that are also ingredients takes a few seconds each time it's totaled.
- The starting picks, search, the other screens, and escaping names for the wiki.

## What's checked as it runs
- Totals are checked as they're counted, and one above 9,223,372,036,854,775,807 is reported in place of the bill.
- The starting picks are worked out by a faster search for loops, and each is then checked by the proved one. If they made a loop, the program would panic.
- The sort that orders the steps checks that saving tools has left none of them waiting for itself. If a bug broke that, the program would panic rather than show a wrong order.
