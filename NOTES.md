# Notes

## Rules that must always hold
1. If I gather the bill and follow the crafting order, I never run short, and I end with what I asked for and exactly the leftovers that are listed, by-products included.
2. Recipes run in whole batches, and no batch is made for a by-product's sake. Nothing is made or gathered that leftovers or an earlier step's spare by-product could have covered, except for one by-product in each circle, as README.md defines it.
3. One recipe is one step, however many products it's picked for, and however many lines spell it out, as README.md defines that.
4. A tool that survives is needed only once, however many recipes and batches use it. A recipe needs its whole count of the tool at hand together, so the largest count serves them all.
5. If a tool is also an ingredient, it does its work first where the order allows, and is then used up. Otherwise more are needed, to make up its count. By-products have their say first. Within that and README.md's limits, no other order of the steps would take fewer of one item without taking more of another, with or without tool counts. To take more of an ingredient or a tool is to obtain more of it in all, or to gather more.
6. No item ever depends on itself. A choice is refused only for a real loop, which I'm shown, and a refusal changes nothing. Getting a by-product is never a loop.
7. The bill that I see and the breakdown that I print follow the recipes that I picked.
8. No item starts as gathered that the other gathered items could make, unless I marked it raw. Only first products have a say.
9. A line that can't be read, or a total that's too large to count, is reported, and never turns into a wrong number. Each slip that README.md calls a bad line is refused with its line's number and how to put it right, and a name that's refused for a symbol or a mark can still be written in straight double quotes. In a file that isn't refused, no line break hides a recipe, and a tool's count or another kind of apostrophe is read as I meant it.
10. In a plan without by-products, no miscount of the batches can stop the program and lose my picks.

## Other rules
- A pick applies to the item wherever it's needed.
- Lines that are one recipe are each listed on the screen as they're written, and picking one marks them all. Lines with different labels are different recipes.
- Where first recipes make a loop, the starting picks prefer a way to reach raw materials. Where rule 8 takes an item off the gathered ones, what was made from it is picked again.
- The order of the steps may change with the amount.
- A recipe that both uses an item up and has it as a tool needs the tool's count on top of what its batches use up.
- In the nested list, an item's inputs are listed where it first appears, for all of its batches. Later it's marked "made above". If its step is listed under another product, it's marked "made above with" that one.
- An item's first line in that list gives what's taken from by-products, from the earliest steps first. If it has no step of its own, its later lines say "see above".
- Names match whatever their spacing, whichever of ', ‘ and ’ they use, and whatever characters in them can't be seen, such as a soft hyphen. They keep their first spelling. An ingredient that's listed twice in a recipe is added up.
- A line ends at LF, CR LF, a lone CR, a vertical tab, a form feed or any other of Unicode's line breaks.
- A count that's followed by another number, as in `1 000 Stone` or `1 ½ Ore`, makes a bad line.
- The digits beside a times sign may be of any script, so `Stick ×４` needs quotes as `Stick ×4` does.
- Only the first bad line is reported, and the exit code is 1. A `raw:` line whose item is in no recipe is reported with the name, and only if every line can otherwise be read. A file with no recipes stops the program too. Ctrl-C exits with 130, and prints nothing.
- Totaling a different item sets the amount back to 1. Closing the first search without choosing shows the file's first item.
