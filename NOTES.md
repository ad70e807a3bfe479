# Notes

## Open questions
- **Can a recipe make several different items?** The spec doesn't mention by-products. Here a recipe makes one kind of item, and a line with two is refused. Leftovers are the rest of a batch, and tools.
- **Which wiki?** The breakdown is MediaWiki markup, with no links.
- **Is there an existing file format?** None was given, so README.md defines one.
- **Does the bill include making the tools?** Here it does, once. To leave out a tool's materials, pick "Gather it" for the tool.

## Rules that must always hold
1. If I gather the bill and follow the crafting order, I never run short, and I end with what I asked for and exactly the leftovers that are listed.
2. Recipes run in whole batches, and no batch is made that leftovers could have covered.
3. A tool that survives is needed only once, however many recipes and batches use it.
4. No item ever depends on itself. A choice is refused only for a real loop, which I'm shown, and a refusal changes nothing.
5. The bill that I see and the breakdown that I print follow the recipes that I picked.
6. A line of the file that can't be read, or a total that's too large to count, is reported. It never turns into a wrong number.
