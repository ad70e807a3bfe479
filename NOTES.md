# Notes

## Open questions
- Should rule 7 also weigh an order that needs a dropped step back? With `Set = Pin + Rod`, `Pin = 3 Saw + [5 File]`, `Rod = 2 File + [6 Saw]`, `Saw + File = Ore` and `File = Ore`, by-products cover the Files and a Set takes 9 Ore. With the Rod first and a step for one File, it would take 7. I took that for a different set of steps, and so the bill stays.

## Rules that must always hold
1. If I gather the bill and follow the crafting order, I never run short, and I end with what I asked for and exactly the leftovers that are listed, by-products included.
2. Recipes run in whole batches, and no batch is made that leftovers could have covered, or for a by-product's sake.
3. A tool that survives is needed only once, however many recipes and batches use it. A recipe needs its whole count of the tool at hand together, so the largest count serves them all.
4. No item ever depends on itself. A choice is refused only for a real loop, which I'm shown, and a refusal changes nothing. Getting a by-product is never a loop.
5. The bill that I see and the breakdown that I print follow the recipes that I picked.
6. A line of the file that can't be read, or a total that's too large to count, is reported. It never turns into a wrong number.
7. If a tool is also an ingredient, it does its work first where the order allows, and is then used up. Otherwise more are needed, to make up its count. By-products have their say first (README.md has the limits). Within that, no other order of the steps would take fewer of one item without taking more of another, with or without tool counts. A rare miss is accepted in a circle of by-products, or in a plan that's too large to weigh quickly.
8. A stray #, a count with a times sign, an unquoted comma, bullet, arrow or curly quote in an item's name or a misspelled `raw:` line, as README.md defines them, is refused with its line's number and how to put it right. An apostrophe of another kind is read as I meant it. None of them reaches a wrong bill.
9. A name that's refused for a #, a times sign, a comma, a bullet, an arrow or a curly quote can still be written in straight double quotes.
10. Nothing is made or gathered that a spare by-product of an earlier step could have covered, except for one by-product in each circle, as README.md defines it.
11. A file whose recipes each have one product gets the same bill and page as it did before there were by-products, about as fast, unless that would break rule 7, 8, 15, 16 or 17.
12. A file with no tool counts gets the same bill and page as it did before tools had counts, about as fast, with the same exceptions.
13. A tool's count is either read as I wrote it, or refused with its line's number.
14. In a plan without by-products, no miscount of the batches can stop the program and lose my picks.
15. No line break hides a recipe.
16. One recipe is one step, however many products it's picked for, and however many lines spell it out, as README.md defines that.
17. No item starts as gathered that the other gathered items could make, unless I marked it raw. Only first products have a say.

## Other rules
- A pick applies to the item wherever it's needed, and lasts for the session.
- Lines that are one recipe are each listed on the screen as they're written, and picking one marks them all. Lines with different labels are different recipes.
- The order of the steps may change with the amount.
- In rule 7, an order takes more of an ingredient or a tool if more of it are obtained in all, or if more are gathered. An order that needs a dropped step back isn't compared.
- A recipe that both uses an item up and has it as a tool needs the tool's count on top of what its batches use up.
- In the nested list, an item's inputs are listed where it first appears, for all of its batches. Later it's marked "made above". If its step is listed under another product, it's marked "made above with" that one.
- An item's first line in that list gives what's taken from by-products for all of its uses, from the earliest steps first. If it has no step of its own, its later lines say "see above".
- Where first recipes make a loop, the starting picks prefer a way to reach raw materials. If there's none, as with a gem and its block, the item that's made in the largest batches is gathered. Where rule 17 then takes an item off the gathered ones, what was made from it is picked again.
- Names match whatever their case and spacing, whichever of ', ‘ and ’ they use, and whatever characters in them can't be seen, such as a soft hyphen. They keep their first spelling. An ingredient that's listed twice in a recipe is added up.
- A line ends at LF, CR LF, a lone CR, a vertical tab, a form feed or any other of Unicode's line breaks.
- A count that's followed by another number, as in `1 000 Stone` or `1 ½ Ore`, makes a bad line.
- The digits beside a times sign may be of any script, so `Stick ×４` needs quotes as `Stick ×4` does.
- The first bad line stops the program before the screen opens, with its number and exit code 1. A `raw:` line whose item is in no recipe is reported with the name, and only if every line can otherwise be read. A file with no recipes stops the program too. Ctrl-C exits with 130, and prints nothing.
- Totaling a different item sets the amount back to 1. Closing the first search without choosing shows the file's first item.
