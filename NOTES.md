# Notes

## Open questions
- **Can a recipe make several different items?** The spec doesn't mention by-products. Here a recipe makes one kind of item, and a line with two is refused. Leftovers are the rest of a batch, and tools.
- **Which wiki?** The breakdown is MediaWiki markup, with no links.
- **Is there an existing file format?** None was given, so README.md defines one.
- **Does the bill include making the tools?** Here it does, once. To leave out a tool's materials, pick "Gather it" for the tool.
- **If only one of two tools can be saved, which?** In `Pin = Saw + [File]` and `Rod = File + [Saw]`, one of them has to be replaced. Here a spare from a batch is used first. Otherwise a tool is saved before one that it's made from, and then the tool that's used nearest the goal is. That may not give the cheapest bill: with `File = Iron` and `Saw = Diamond`, `Set = Pin + Rod` takes 1 Iron and 2 Diamond, but `Set = Rod + Pin` takes 2 Iron and 1 Diamond. To choose the cheaper, the file would have to give prices.
- **May an item's batches be split up to save a tool?** Here they're all crafted in one step. With `Feast = Pie + Kiln`, `Pie = Kiln + [Oven]` and `Kiln = Oven`, that takes 3 Ovens. Making one Kiln, then the Pie and then the other Kiln would take 2, but Kiln would be in the crafting order twice.
- **Which item is gathered when a raw material can be recycled from its product?** Here it's the one that's made in the largest batches, which suits a gem and its block. But with `8 Glass = 8 Sand + Coal` and `Sand = Glass`, the bill starts with Glass as raw, until the file says `raw: Sand`. The program could refuse such a file until it says which.
- **Should a likely slip in the file be refused?** These are all valid, and give no warning. In `A = Wool#14 + 3 Gold`, all from the # is a comment, so the Gold is dropped. `Sword +1 Blade` is two ingredients. `2x Ore` and `Log, 3 Stick` are each one name, and `Tinker's` and `Tinker’s` are two. A misspelled `raw:` line marks a new item. Refusing them would also refuse some files that mean what they say.

## Rules that must always hold
1. If I gather the bill and follow the crafting order, I never run short, and I end with what I asked for and exactly the leftovers that are listed.
2. Recipes run in whole batches, and no batch is made that leftovers could have covered.
3. A tool that survives is needed only once, however many recipes and batches use it.
4. No item ever depends on itself. A choice is refused only for a real loop, which I'm shown, and a refusal changes nothing.
5. The bill that I see and the breakdown that I print follow the recipes that I picked.
6. A line of the file that can't be read, or a total that's too large to count, is reported. It never turns into a wrong number.
7. If a tool is also an ingredient, it does its work first where the order allows, and is then used up. Otherwise one more is needed. No other order of the steps would take fewer of one item without taking more of another.

## Other rules
- A pick applies to the item wherever it's needed, and lasts for the session.
- All the batches of an item are crafted in one step. The order of the steps may change with the amount.
- In the nested list, an item's inputs are listed where it first appears, for all of its batches. Later it's marked "made above".
- Where first recipes make a loop, the starting picks prefer a way to reach raw materials. If there's none, as with a gem and its block, the item that's made in the largest batches is gathered.
- Names match whatever their case and spacing, whichever of ', ‘ and ’ they use, and whatever characters in them can't be seen, such as a soft hyphen. They keep their first spelling. An ingredient that's listed twice in a recipe is added up.
- A line ends at LF, CR LF, a lone CR or one of Unicode's line breaks.
- A count that's followed by another number, as in `1 000 Stone` or `1 ½ Ore`, makes a bad line.
- The digits beside a times sign may be of any script, so `Stick ×４` needs quotes as `Stick ×4` does.
- The first bad line stops the program before the screen opens, with its number and exit code 1. A `raw:` line whose item is in no recipe is reported with the name, and only if every line can otherwise be read. A file with no recipes stops the program too. Ctrl-C exits with 130, and prints nothing.
- Totaling a different item sets the amount back to 1. Closing the first search without choosing shows the file's first item.
