# Reviews

## 2027-01-08, at 4eb00ff (after tools got counts)

### What I tried
All of it was on the built program, through a terminal.
- About 430,000 drawn packs, with tool counts, by-products, picks and counts up to the largest. In half of them a separate model played any printed order from the bill, and small plans were compared with their other orders. None panicked or hung, and no order that was played ran short or left the wrong things over.
- About 60 odd spellings of a tool or its count, the sample pack twice over and cut short, files that aren't UTF-8, and a printed page as the recipe file.
- Picks, refusals, a loop taller than the screen, a tiny window, and plans of up to 80,000 steps.

### Bugs
**1. A plan with tool counts takes too much, though it has no circle.** Total a Set:

    Set = Pin + Rod + Bolt
    Pin = 3 Saw + [5 File]
    Rod = 2 File + [6 Saw]
    Bolt = 2 Saw
    Saw + File = Ore

The program takes 9 Ore, in the order Pin, Rod, Bolt. The order Bolt, Rod, Pin takes 8 Ore and nothing else: the Bolt leaves 6 Saws for the Rod, and that leaves 6 Files for the Pin. So rule 7 in NOTES.md rules out 9. README.md and NOTES.md know of such a miss with counts only in circles.

**2. A plan with no by-products takes a tool too many.** Pick the last recipe for Tongs as well, and total a Set:

    Set = Pin + Rod + Bolt
    Pin = Saw + [File]
    Rod = File + [Saw]
    Bolt = Tongs + [Tongs]
    File + Tongs = Ore

The program takes 2 Ore and 2 Saws, and leaves both a File and a Saw. By rule 7 it should take 2 Ore and 1 Saw, as it does for `Set = Rod + Pin + Bolt`, since the Tongs' two batches give a spare File. README.md says that a spare is used first, and admits such a miss only with by-products. Mending it would change an old file's bill, so it meets the first open question in NOTES.md.

**3. A comment hides the next recipe if its line ends in a vertical tab or a form feed.** Total a Chest in this file, or with `\f` for `\v`:

    printf 'Chest = 8 Plank\n# Wood\v4 Plank = Log' > pack.txt

The bill is 8 Planks, with no warning. It should be 2 Logs, as it is with U+2028 there, or else the line should be refused. NOTES.md says that a line ends at any of Unicode's line breaks, and these are two of them. Word processors use the vertical tab for a manual line break.

### For the owner to decide
These look deliberate or are known, and I saw each of them.
- **A circle that doesn't settle can cost far more than a batch, and nothing warns of it.** With `4 Plank + Sawdust = Log` and `Sawdust = Plank`, `Kit = 400 Plank + 101 Sawdust` takes 126 Logs and leaves 126 Sawdust, but with 102 Sawdust it takes 101 Logs. It happens again at 106 and 111. README.md's remedy works, if the editor notices. Should the bill say when a by-product went uncounted?
- **Such a circle may not be on the page,** since it can run through a dropped step. With `Salt + 4 Gem = [Gem]`, `2 Sand + 2 Salt = 15 Rock` and `Gem + 4 Sand = [Rock]`, `Kit = 100 Gem + 100 Salt + 200 Sand` crafts 200 Sand just after a step gave 400, and shows no step for Salt.
- **A tool whose name starts with a number reads as a count.** `["3 Way Valve"]` and `[3 Way Valve]` both print `using 3 Way Valve`, and look the same in "What makes". The bills do differ.
- **The slips that README.md lists still give a wrong bill with no warning.** Counts invite one more: `[15 Bookshelves]` beside `[15 Bookshelf]` is a second, raw tool.
- **Returned containers aren't reused within a step,** so README.md's 10 Cakes take 30 Buckets, where a player needs 3.
- **Rule 7's known miss without counts isn't very rare.** It came up in 294 of 40,000 packs that were drawn to have rival tools and by-products.
- **Huge plans with by-products are slower with tool counts.** One of 19,000 steps, with a by-product in about 1 step of 30, took 14 s, and a like one without counts took 3 s. One of 80,000 steps that returns a tool 20,000 times took 77 s, against 39 s. Plans of 6,000 steps took about 2 s at most.

## 2027-01-08, at c2d3ad3 (the same code, where the review above didn't look)

### What I tried
All of it was on the built program, through a terminal.
- The starting picks in packs with several loops, and README.md's advice on keeping a pick, on about 8,900 drawn packs.
- The nested list of 30,000 drawn sessions, with loops, picks and amounts. Its rows and its "made in all" and "from making" counts agreed with the order and the bill. Unrelated recipes, a detour to another item and a second copy of the file (tried without picks) changed no page. None panicked.
- Names in other languages, search, wiki markup in names, and lines as they'd be pasted from a wiki.
- Focus, the amount's dialog, long names, Ctrl-Z, resizing, a link, a pipe, a file emptied while in use, and output to a full disk.
- Shuffled packs of 3,000 to 60,000 items, with rival recipes and recycling.

### Bugs
**1. Keeping a pick as README.md advises can triple the bill.** Pick the Fuel's recipe for Tar too, and a Road takes 5 Shale:

    Road = 3 Tar + Fuel
    Fuel + Tar = 5 Oil
    Oil + 3 Tar = Shale

To keep that pick, README.md says to put the recipe first, with Tar as its first product. Fuel still needs its line, so add `Tar + Fuel = 5 Oil` at the top. A Road should still take 5 Shale, since NOTES.md says that two lines that spell out the same recipe are one recipe, and are crafted in one step. The program takes 15 Shale, with no warning. It runs the recipe in two steps, and crafts 2 Tar while 45 are to spare. Keeping a pick this way changed the bill in 20 of the 8,900 packs. In 5 it was plainly worse, once by 17 times.

**2. A recipe that isn't picked makes the bill start from a recycled material.** A Pickaxe rightly takes 8 Cobblestone and 3 Ore in this file:

    Pickaxe = 3 Ingot
    Ingot = 9 Nugget
    9 Nugget = Ingot
    Ingot = Ore + [Furnace]
    Furnace = 8 Cobblestone
    Stone = Cobblestone
    Cobblestone = Stone

Add `Cobblestone = Stone + [Pickaxe]` at the end, and it takes 27 Nuggets and no Ore. The bill should stay as it was. The new recipe isn't picked, Cobblestone and Ore still start as raw, and picking the Ore's recipe by hand makes no loop. README.md says that a recycled material is gathered "unless another recipe reaches raw materials", and that one does. In a like file, the recipe of a `raw:` item did the same, though it can never be a starting pick.

**3. Turkish names don't match whatever their case.** With `Bow = 3 ip` and `İp = Wool`, a Bow should take 3 Wool, since İ is the capital of i there, and NOTES.md says that names match whatever their case. The bill is `3 ip`, with no warning. `Işık Taşı` and `ışık taşı` are two items as well. The other way round, the different German words `Masse` and `Maße` are one item. Saying so in README.md might be enough.

### For the owner to decide
These look deliberate or are known, and I saw each of them.
- **Some pasted lines load as the wrong recipe, with no warning.** A wiki's bullet, as in `* 4 Plank = Log`, makes one of an item named `* 4 Plank`, so Planks are billed as raw. `4 Plank => Log` bills `> Log`. `“Oak Plank”` in curly quotes isn't `"Oak Plank"`. README.md's slips name none of these.
- **An invisible left-to-right mark (U+200E) makes a bad line that looks right,** even in quotes. Text that's copied from a wiki can have them. No message says that the character can't be seen, and before a comment's # the message is about the #.
- **A machine that's made of its own product can drop the real material.** With `Plate = Ingot + [Press]` and `Press = 4 Plate`, Plates are gathered and no Ingot is billed. With the two lines swapped, the Press is gathered.
- **Enter twice on an ingredient picks its first recipe,** over a `raw:` line too, and there's no undo. In the sample pack, doing so on the Glass's Sand adds a Macerator to the bill.
- **Typing a name exactly may select another item.** `Pâté` and Enter totals `Pâte`, if the pack has both.
- **At 80 columns, the bill cuts long names short,** so that `… Casing Tier 1` and `… Casing Tier 2` look alike, and "(tool)" is lost. The page has them in full.
- **A repeated line is shown as two recipes,** both marked as picked. The bill is right.
- **Huge tangled packs are slow even with no by-products or tool counts.** From the start to the page, a plan of 44,000 steps took 60 s, and with by-products I stopped it at 100 s. Plans of 11,000 steps took 2 to 18 s, and those of 2,000 steps 0.3 s at most. Four ran at a time.
