# Crafting Chain Browser

A full-screen terminal program for wiki editors. It explores a modded game's recipes in both directions, totals the raw materials for any item, and prints the breakdown as a MediaWiki list, with the crafting order and everything left over.

    stet build
    tmp/main samples/tech-pack.txt > page.txt

Type `quarry` and press Enter to see its bill. Then press `w` to preview the breakdown, and `p` to print it. Without `> page.txt`, it's printed on the terminal.

## Keys
| Key | What it does |
|-|-|
| `/` | Finds an item. Enter opens and totals it, and Tab opens it but keeps the current bill |
| Tab | Moves between what makes the item, what it makes, and the bill |
| Up, Down, Page Up, Page Down | Move within a list |
| Enter or Right, on an item | Steps into it. The bill stays as it was |
| Left or Backspace | Steps back |
| Enter, on "Make" or "Gather it" | Picks it (●) for this item alone. The bill shows what that added and saved |
| `t` | Totals the item that you're looking at |
| `+`, `-`, `n` | Change the amount, or type one |
| `w`, then `p` | Previews the breakdown, then prints it and quits |
| `q` | Quits without printing |

## The recipe file
    # One recipe on each line. The count on the left is the size of a batch.
    4 Plank = Log
    6 Plank = Log + [Saw] @ Workbench
    "Sword +1" = 2 Iron Ingot + Stick
    Tome = Book + 3 Lapis + [15 Bookshelf]
    2 Iron Dust + Gold Dust = Iron Ore
    raw: Iron Ingot

- A recipe may have several products, joined by `+`. One that's repeated is added up, and none can be in square brackets.
- Lines with several products that differ only in the order of their products, ingredients or tools are one recipe, which the page shows as the earliest line has it. Each line still gives its own first product a starting pick.
- A count is digits and then a space, and is 1 if it's left out. So `64k Cell` is a name.
- `[Saw]` is a tool, which survives. `@ Workbench` is a label, which isn't counted.
- `[15 Bookshelf]` needs 15 at hand together, and uses none of them up. The count goes inside the brackets, so `15 [Bookshelf]` makes a bad line. So does a tool that's listed twice with different counts, or a count after `raw:`.
- An item with no recipe is a raw material. `raw:` makes an item start as one even if it has recipes. Some recipe in the file has to make that item, use it up or use it as a tool, or the `raw:` line is bad.
- Any other item starts with the first recipe that has it as the first product and makes no loop. Picks aren't saved, so to keep one, put that recipe first, with the item as its first product, and keep its old line if another product needs that. Do the same or use `raw:` for any item that would make a loop with it.
- Outside quotes, `#` starts a comment if it's the first thing on its line, or has white space before it and white space or the line's end after it. Any other, as in `Wool#14` or `Wool #14`, makes a bad line.
- Put a name in double quotes if its first word is a number, or it has any of `= + @ [ ] #`.
- An item's name also needs quotes if it has a comma, or looks like a count with x, X or ×, as `4x Cable`, `× Cable`, `Stick x2` and `Stick × 2` do. `2x2 Drawer`, `X-Ray Lens`, `Box 2` and `X` don't, and nor does a label.
- An item's name needs straight double quotes if it begins or ends with any of `* - • : | < >`, or has “ or ” anywhere. So a pasted `* 4 Plank = Log`, `4 Plank => Log` or `“Oak Log”` makes a bad line. `A* Chip` and `mod:gear` need no quotes, and nor does a label or a comment.

A bad line stops the program before the screen opens, with its number and what's wrong.

## By-products
A recipe can be picked for any of its products, and those that it isn't picked for are by-products. It's one step, with the fewest batches that cover what it's picked for.

A by-product serves later steps, as an ingredient or a tool. Only the shortfall is made or gathered, a step that's wholly covered is dropped, and what isn't used is left over. In the nested list, `5 Gold Dust (4 made in all, 2 from making Iron Dust)` gives the totals for every use of Gold Dust on the page.

## Limits, and what to do about them
### The order of by-products
A step that gives a by-product comes before those that could use it, wherever the order allows. The bill isn't always the cheapest:
- **If two steps could use each other's by-products, only one does.** It's the first that's reached by working through the goal's ingredients from left to right, each with all that it needs. With `Soap + Acid = Lye` and `Dye + Lye = Acid`, `Kit = Soap + Dye` takes an Acid, and `Kit = Dye + Soap` takes a Lye. So try the ingredients in another order, and compare the bills.
- **A by-product goes before saving a tool.** With `Kiln + Ash = Oven` and `Brick = Ash + [Oven]`, a Kiln and a Brick take 2 Ovens and no Ash. To save the Oven instead, give the by-product its own name, such as `Kiln Ash`.
- **A step waits for the picked recipes of its inputs,** if those run at all, even for another product. Rarely it also waits for one that's dropped, because the order that was tried without it ran short. If that makes a by-product come too late, pick "Gather it" for the input that's covered.

### Circles
Counting a by-product may change the batches of the step that gives it, as when two ores each give the other's metal. Such steps are recounted until they agree. **If they still don't after 100 recounts, the by-product that closes each circle that's still changing goes uncounted,** and is left over.

With `4 Plank + Sawdust = Log` and `Sawdust = Plank`, 4 Planks and 2 Sawdust grind 2 Planks and yet leave 2 Sawdust. If an item is both crafted and left over like that, break the circle: pick the recipe that gives it as a by-product for that item too, or pick "Gather it" to see just the shortfall.

### Returned containers
**A by-product can't serve its own step or an earlier one,** and all of a recipe's batches are one step. With `Cake + 3 Bucket = 3 Milk Bucket + Egg` and `Milk Bucket = Bucket + Milk`, 10 Cakes take 30 Buckets, which then serve later steps or are left over. To use one over and over, write it as a tool: `Cake = 3 Milk + Egg + [Bucket]`. Likewise, write `Wheat + 2 Seed = Seed + Water` as `Wheat + Seed = Water + [Seed]`.

### Products that come by chance
**These aren't supported,** and `10% Gold Dust` makes a bad line. Write the average as a larger batch: if an ore gives 2 Iron Dust and a 10% chance of Gold Dust, write `20 Iron Dust + Gold Dust = 10 Iron Ore`. The bill then rounds up to 10 ores at a time, and a player may have worse luck than it shows.

### Tools
- **The bill includes making each tool, once,** in the largest count that any step needs. To leave out a tool's materials, pick "Gather it" for the tool, or give it a `raw:` line.
- **An item is crafted in one step, even if that costs a tool.** With `Feast = Pie + Kiln`, `Pie = Kiln + [Oven]` and `Kiln = Oven`, a Feast takes 3 Ovens, though making the second Kiln after the Pie would take 2. To split the batches, give the later one its own name: `Feast = Pie + Second Kiln` and `Second Kiln = Oven`.
- **If only one of two tools can be saved, it may be the cheaper one,** since there are no prices. A spare from a batch or a by-product is used first. Otherwise a tool is saved before one that it's made from, and then the tool that's used nearest the goal is. With `Pin = Saw + [File]` and `Rod = File + [Saw]`, `Set = Pin + Rod` takes 2 Saws and a File, but `Set = Rod + Pin` takes 2 Files and a Saw. So try the ingredients in another order, and compare the bills.
- **A step that's dropped isn't brought back to save a tool,** even if that would be cheaper. Trying the ingredients in another order may show it.
- **An order that takes less is occasionally missed in a circle of by-products, or in a plan that's too large to weigh quickly,** with or without tool counts, and with no warning. Where recipes have several products, the search for one stops after a fixed amount of work, which takes a fraction of a second. That's enough for one pair of rival tools among 10,000 steps, or for 50 separate pairs, but not always for a dozen steps that all compete for the same tools. Try the ingredients in another order, or total the parts one at a time.

### Recycling
**Where a material can be recycled from its product, the item that's made in the largest batches is gathered,** unless it can be made from the other items that start as gathered, going by first products alone. That suits a gem and its block. But with `8 Glass = 8 Sand + Coal` and `Sand = Glass`, it makes Glass the raw material. Add `raw: Sand` to the file, or for one session pick "Gather it" for Sand and then the recipe for Glass.

### Slips
Only the slips under "The recipe file" are refused. These give no warning:
- **A misspelled ingredient or tool is a new raw material.** So is a count in another form, such as `x4 Stick`, `Stick 4x` or `Stick (4)`. Before you publish a bill, read it for odd names and for items that should have been crafted, and correct them in the file.
- **Any other bullet, arrow or quote is part of a name,** as in `– 4 Plank`, `→ Log` or `«Log»`. Remove it from a line that you paste.
- **A line from a wiki's numbered list, such as `# 4 Plank = Log`, is a comment.** Remove the `#`.
- **`Sword +1 Blade` is two ingredients, or two products.** Write `"Sword +1 Blade"`.
- **`Wool # 14 + 3 Gold` is one Wool and a comment.** Write `"Wool # 14" + 3 Gold`.
- **Nothing after `@` is counted,** as in `Fence = Log @ Bench, 3 Stick`. Put the label last.

## What's proved
The proofs start from the recipes as they were read, and end at the totals that the screen and the page are drawn from. They say that any totals you get are right for the crafting order that comes with them. They don't say that this order is the best one, or that the program never stops on an internal error (a panic).

The steps, in src/order.stet, src/schedule.stet and src/plan.stet:
- Each step is a picked recipe. It comes once, after any steps that are picked for its ingredients and tools. Telling which lines of the file are one recipe is only tested.

The counts, in src/plan.stet:
- With the raw materials, no step runs short of an ingredient or a tool, and exactly the leftovers remain beside what you asked for, by-products included. With fewer of any raw material, those steps can't be finished in that order. So nothing is gathered that an earlier step's by-product could have covered.

The batches of a plan without by-products, in src/plan.stet. A recipe with several products has no by-products if it's picked for them all:
- The steps are the picked recipes for your item and for all that it depends on, and no others.
- The bill has just the items that are needed and have no picked recipe.
- Each step makes one or more whole batches, for something that's needed and that it's picked for. One batch fewer wouldn't make enough of that.
- An item that's only used as a tool is obtained once, for the step that needs the most of it. No more than that count is gathered, and a step that's picked only for such tools runs the fewest batches that reach their counts.
- Nothing is left over of a raw material, and less than a batch of a step's product (of at least one, if it has several). For a tool, up to its largest count may be left as well.
- Once the order is chosen, counting these batches needs no check as the program runs, and can't panic. Two things before that are only tested: that choosing the order, which makes trial counts of its own, doesn't panic, and that a recipe whose batch is too large to count is refused when it's read.

The picks, in src/choices.stet and src/browser.stet:
- No item ever depends on itself, through ingredients or tools.
- A pick is only refused with a loop that it would really make, and then nothing changes. Otherwise it sets that item's recipe, and no other's. "Gather it" also changes just that item. Stepping around and changing the amount leave the picks alone.

The session, in src/browser.stet and src/breakdown.stet:
- Its totals are never out of date. Unless they're too large to count, they're the plan for the current item, amount and picks, with each raw material and leftover listed once and with the plan's count.

## What's only tested
- **That a by-product only goes uncounted in a circle, and that its step comes as early as the limits above allow.** Drawn packs of tangled by-products are compared with a slow model (src/schedule.tests), which also checks their batches and their tools.
- **That a tool which is also an ingredient is saved where it can be.** On drawn packs, with and without tool counts, no other order of the steps takes fewer of one item without taking more of another (src/schedule.tests). So it is where the tools are by-products too, but for a rare miss in a circle (src/schedule.tests). Whichever order is chosen, the proofs above hold.
- **Reading the file.** Drawn recipes, with and without tool counts, are written out in many spellings, with any line breaks and invisible characters, and have to read back the same (src/recipe_file.tests).
- **Refusing slips.** A # is put at every place outside quotes in drawn lines, names with times signs, commas, bullets, arrows and curly quotes are tried in every part of a line, with and without quotes, and drawn files have `raw:` lines that no recipe matches (src/recipe_file.tests).
- **The keys, the bill on the screen and the printed page,** including the nested list with what's taken from by-products, the "(tool)" marks and what a pick changed. Drawn runs of picks, refusals and amounts are compared with a slow model (src/app.tests).
- **That a total is only called too large when it is.** Those runs check this too. With by-products, they only check that it would be too large if none were counted.
- **That the program finishes without a panic.** Packs of 100,000 recipes go through the built program (test/large.py), which also checks that loops in a pack don't hold up the start. A plan with 20,000 steps and 1,000 tools that are also ingredients takes a few seconds each time it's totaled, and so does one with 6,000 by-products in tangled circles.
- **Which lines are one recipe.** Drawn sessions are run on packs whose lines are all repeated in another order (src/app.tests).
- **That no item starts as gathered which the other gathered items could make.** Drawn packs with many recycling loops are compared with a slow model (src/defaults.tests).
- The rest of the starting picks, search, the other screens, and escaping names for the wiki.

## What's checked as it runs
- In a plan with by-products, the batches are worked out by code that's only tested (src/ledger.stet). src/plan.stet checks them on every call, and would panic rather than show a batch too few, or one too many for the by-products that are counted. It's proved that no other plan reaches that check, and that in one which passes:
  - The bill has only items that are needed and have no picked recipe.
  - Each step runs the fewest batches, a tool is obtained once, and little but by-products is left over, as under "What's proved".
- That check takes on trust which by-products go uncounted (see Circles). Such an item may be crafted in full, however much of it is to spare.
- Totals are checked as they're counted, and one above 9,223,372,036,854,775,807 is reported in place of the bill.
- The starting picks are worked out by a faster search for loops, and each is then checked by the proved one. If they made a loop, the program would panic.
- The sort that orders the steps checks that saving tools has left none of them waiting for itself. If a bug broke that, the program would panic rather than show a wrong order.
