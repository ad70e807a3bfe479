# Crafting Chain Browser

This is a full-screen terminal program for the wiki editors of a modded game. It explores the game's recipes in both directions, totals the raw materials for any item, and prints the breakdown as a MediaWiki page, with the crafting order and everything left over.

## Printing a page
Build the program, and open the sample pack:

    stet build
    tmp/main samples/tech-pack.txt > page.txt

Type `wooden pickaxe` and press Enter to see its bill. Press `w` to preview the page, and then `p` to print it and quit. This is now in page.txt:

    == 1 Wooden Pickaxe ==
    * 1 Wooden Pickaxe
    ** 3 Plank (8 made in all)
    *** 2 Log
    ** 2 Stick (4 made in all)
    *** 2 Plank (made above)

    === Raw materials ===
    * 2 Log

    === Crafting order ===
    # 8 Plank from 2 Log (2 batches)
    # 4 Stick from 2 Plank (1 batch)
    # 1 Wooden Pickaxe from 3 Plank + 2 Stick, at Workbench (1 batch)

    === Left over ===
    * 3 Plank
    * 2 Stick

## Keys
| Key | What it does |
|-|-|
| `/` | Finds an item. Enter opens and totals it, and Tab opens it but keeps the current bill. |
| Tab | Moves between what makes the item, what it makes, and the bill. |
| Up, Down, Page Up, Page Down | Move within a list. |
| Enter or Right, on an item | Steps into it, and keeps the bill. |
| Left or Backspace | Steps back. |
| Enter, on "Make" or "Gather it" | Picks it (●) for this item alone. The bill shows what that added and saved. |
| `t` | Totals the item that you're looking at. |
| `+`, `-`, `n` | Change the amount, or let you type one. |
| `w`, then `p` | Previews the page, then prints it and quits. Left or Esc closes the preview. |
| `q` | Quits without printing. |

## The recipe file
    # Each line has one recipe. The count on the left is the size of a batch.
    4 Plank = Log
    6 Plank = Log + [Saw] @ Workbench
    "Sword +1" = 2 Iron Ingot + Stick
    Tome = Book + 3 Lapis + [15 Bookshelf]
    2 Iron Dust + Gold Dust = Iron Ore
    raw: Iron Ingot

- A count is digits and then a space, and is 1 if it's left out. So `64k Cell` is a name.
- `[Saw]` is a tool, which survives, and `[15 Bookshelf]` needs 15 at hand together. `@ Workbench` is only a label.
- An item with no recipe is a raw material, and `raw:` makes an item start as one even if it has recipes.
- Any other item starts with the first recipe that has it as the first product and makes no loop.
- Outside quotes, `#` starts a comment if it comes first on its line or stands as a word by itself.

### By-products
A recipe can be picked for any of its products, and those that it isn't picked for are its by-products. It runs the fewest batches that cover what it's picked for. A by-product serves later steps, as an ingredient or a tool, so only the shortfall is made or gathered, and a step that's wholly covered is dropped. On the page, `5 Gold Dust (4 made in all, 2 from making Iron Dust)` gives the totals for every use of Gold Dust.

A product that's repeated in a line is added up. Lines with several products that differ only in the order of their parts are one recipe, which the page shows as the earliest line has it.

### Bad lines
A bad line stops the program before the screen opens, with its number and what's wrong. A name needs straight double quotes in these cases:
- Its first word is a number, or it has any of `= + @ [ ] #`, as `Wool #14` does.
- It's an item's name and has a comma, or looks like a count with x, X or ×, as `4x Cable`, `× Cable`, `Stick x2` and `Stick × 2` do. `2x2 Drawer`, `Box 2` and `X` are fine.
- It's an item's name and begins or ends with any of `* - • : | < >`, or has “ or ” anywhere. So a pasted `* 4 Plank = Log` or `4 Plank => Log` is refused.

A line is also bad if it has a product in square brackets, a count outside them as in `15 [Bookshelf]`, or one tool with two different counts. A `raw:` line takes no count, and its item has to be a product, an ingredient or a tool of some recipe.

## Limits, and what to do about them
### Slips that give no warning
- **A misspelled ingredient or tool is a new raw material.** So is a count in another form, such as `x4 Stick`, `Stick 4x` or `Stick (4)`. Before you publish a bill, read it for odd names and for items that should have been crafted.
- **Any other bullet, arrow or quote is part of a name,** as in `– 4 Plank`, `→ Log` or `«Log»`, and a numbered list's `# 4 Plank = Log` is a comment. Remove such marks from a line that you paste.
- **`Sword +1 Blade` is two items, and `Wool # 14` is Wool and a comment.** Put such a name in quotes.
- **Nothing after `@` is counted,** so put the label last.

### Starting picks
- **Picks aren't saved.** To keep one, put that recipe first, with the item as its first product, and keep its old line if another product needs that. Do the same or use `raw:` for any item that would make a loop with it.
- **In a recycling loop, the item that's made in the largest batches is gathered,** unless it can be made from the other gathered items. That suits a gem and its block, but `8 Glass = 8 Sand + Coal` and `Sand = Glass` make Glass the raw material. Add `raw: Sand`.
- **If a machine is made of its own product, that product may be gathered.** With `Plate = Ingot + [Press]` and `Press = 4 Plate`, the bill for a Plate is 1 Plate. Add `raw: Press`, or put the Press's line first.

### Tools, containers and chances
- **The bill includes making each tool once,** in the largest count that any step needs. To leave out its materials, pick "Gather it" for the tool, or give it a `raw:` line.
- **A returned container can't serve its own step,** and all of a recipe's batches are one step. With `Cake + 3 Bucket = 3 Milk Bucket + Egg` and `Milk Bucket = Bucket + Milk`, 10 Cakes take 30 Buckets. To reuse one, write it as a tool: `Cake = 3 Milk + Egg + [Bucket]`.
- **Products that come by chance aren't supported,** and `10% Gold Dust` makes a bad line. Write the average as a larger batch, such as `20 Iron Dust + Gold Dust = 10 Iron Ore`.
- **An item is crafted in one step, even if that costs a tool.** With `Feast = Pie + Kiln`, `Pie = Kiln + [Oven]` and `Kiln = Oven`, a Feast takes 3 Ovens where 2 would do. Give the later Kiln its own name and recipe.

### Names
- **Names match whatever their case, without regard to language.** So Turkish `İp` and `ip` are two items, and German `Maße` and `Masse` are one. Spell such a name the same way throughout, or add a word to tell two apart.
- **Search ignores accents,** so typing `Pâté` may select Pâte. Press Down to reach the other.
- **An invisible left-to-right mark makes a bad line that looks right.** If a pasted line is refused for a control character, type it again.
- **A tool whose name starts with a number is printed as if it had a count,** as in `using 3 Way Valve`. Name it `3-Way Valve` instead.

### Circles
In a circle, counting a by-product changes the batches of the step that gives it, as when two ores each give the other's metal. If the batches haven't settled after 100 recounts, the by-product that closes the circle goes uncounted, and is left over.

**That can cost far more than a batch, with no warning.** With `4 Plank + Sawdust = Log` and `Sawdust = Plank`, `Kit = 400 Plank + 101 Sawdust` takes 126 Logs where 101 would do. If an item is crafted while plenty of it is left over, pick the recipe that gives it as a by-product for that item too.

### The order isn't always the cheapest
Wherever the order allows, a by-product is given before the steps that could use it, and a tool does its work before it's used up. In these cases, list the goal's ingredients in another order, and compare the bills:
- **If only one of two tools can be saved, it may be the cheaper one,** since there are no prices. A spare from a batch or a by-product is used first. Otherwise a tool is saved before one that it's made from, and then the tool that's used nearest the goal is.
- **If two steps could use each other's by-products, only one does.** It's the first that's reached by working through the goal's ingredients from left to right, each with all that it needs.
- **An order that needs a dropped step back isn't compared,** even if it would save a tool and take less.
- **A better order is occasionally missed in a circle, or in a plan that's too large to weigh quickly.** Where recipes have several products, the search stops without warning after a fixed amount of work. That's enough for one pair of rival tools among 10,000 steps, or for 50 separate pairs, but not always for a dozen steps that compete for the same tools.

Two more have remedies of their own:
- **A by-product goes before saving a tool.** With `Kiln + Ash = Oven` and `Brick = Ash + [Oven]`, a Kiln and a Brick take 2 Ovens and no Ash. To save the Oven instead, give the by-product its own name.
- **A step waits for the picked recipes of its inputs,** if those run at all, and rarely for one that's dropped. If that makes a by-product come too late, pick "Gather it" for the input that's covered.

### Huge plans
A plan with many thousands of tangled steps can take from seconds to minutes each time it's totaled. Total its parts one at a time.

## What's proved
The proofs start from the recipes as they were read, and end at the totals that the screen and the page are drawn from. They say that any totals you get are right for the crafting order that comes with them. They don't say that this order is the best one, or that the program never stops on an internal error (a panic).

- Each step is a picked recipe. It comes once, after any steps that are picked for its ingredients and tools.
- With the raw materials, no step runs short, and exactly the leftovers remain beside what you asked for, by-products included. With fewer of any raw material, those steps can't be finished in that order.
- No item ever depends on itself. A pick is only refused with a loop that it would really make, and then nothing changes. Otherwise it changes just that item, as "Gather it" does. Stepping around and changing the amount leave the picks alone.
- Unless they're too large to count, the totals are always those for the current item, amount and picks, with each raw material and leftover listed once.

More is proved of a plan without by-products:
- The steps are just the picked recipes for your item and all that it depends on, and the bill has just the items that are needed and have no picked recipe.
- Each step runs whole batches, and one fewer wouldn't make enough of something that it's picked for.
- An item that's only a tool is obtained once. No more than its largest count is gathered, and a step that's picked only for such tools runs the fewest batches that reach their counts.
- Nothing is left over of a raw material, and less than a batch of at least one product of each step. For a tool, up to its largest count may be left as well.
- Once the order is chosen, counting the batches can't panic unless a batch is itself too large to count. That such a recipe is refused when it's read is only tested.

## What's checked as it runs
- With by-products, the batches come from code that's only tested. They're checked on every call, and the program would panic rather than show a batch too few or too many. It's proved that a plan which passes gathers only what's needed and has no picked recipe, obtains a tool once, and leaves little but by-products over. The check takes on trust which by-products go uncounted in a circle, so such an item may be crafted however much of it is to spare.
- A total above 9,223,372,036,854,775,807 is reported in place of the bill.
- The program would panic if the starting picks made a loop, or if saving tools left a step waiting for itself.

## What's only tested
Randomly drawn packs and sessions are compared with a slow model, to test that:
- a by-product comes as early as the limits allow, and only goes uncounted in a circle;
- within those limits, no other order takes fewer of one item without taking more of another;
- no item starts as gathered that the other gathered items could make;
- lines that differ only in their order are one recipe;
- the bill on the screen and the printed page follow the keys that were pressed;
- a total is only called too large when it is, or would be if no by-products were counted.

Reading the file and refusing slips are tested on drawn lines in many spellings. Packs of over 100,000 recipes go through the built program, to test that it finishes in time and without a panic. The rest of the starting picks, search, the other screens and escaping names for the wiki are only tested too.
