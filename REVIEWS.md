# Reviews

## 2027-01-08, at 4eb00ff (after tools got counts)

### What I tried
All of it was on the built program, through a terminal.
- About 430,000 drawn packs, with tool counts, by-products, picks and counts up to the largest. In half of them a separate model played any printed order from the bill, and small plans were compared with their other orders. None panicked or hung, and no order that was played ran short or left the wrong things over.
- About 60 odd spellings of a tool or its count, the sample pack twice over and cut short, files that aren't UTF-8, and a printed page as the recipe file.
- Picks, refusals, a loop taller than the screen, a tiny window, and plans of up to 80,000 steps.

### Bugs
**1. A plan with tool counts takes too much, though it has no circle.** Total a Set:

    Set = Pin + Rod + Bolt
    Pin = 3 Saw + [5 File]
    Rod = 2 File + [6 Saw]
    Bolt = 2 Saw
    Saw + File = Ore

The program takes 9 Ore, in the order Pin, Rod, Bolt. The order Bolt, Rod, Pin takes 8 Ore and nothing else: the Bolt leaves 6 Saws for the Rod, and that leaves 6 Files for the Pin. So rule 7 in NOTES.md rules out 9. README.md and NOTES.md know of such a miss with counts only in circles.

**2. A plan with no by-products takes a tool too many.** Pick the last recipe for Tongs as well, and total a Set:

    Set = Pin + Rod + Bolt
    Pin = Saw + [File]
    Rod = File + [Saw]
    Bolt = Tongs + [Tongs]
    File + Tongs = Ore

The program takes 2 Ore and 2 Saws, and leaves both a File and a Saw. By rule 7 it should take 2 Ore and 1 Saw, as it does for `Set = Rod + Pin + Bolt`, since the Tongs' two batches give a spare File. README.md says that a spare is used first, and admits such a miss only with by-products. Mending it would change an old file's bill, so it meets the first open question in NOTES.md.

**3. A comment hides the next recipe if its line ends in a vertical tab or a form feed.** Total a Chest in this file, or with `\f` for `\v`:

    printf 'Chest = 8 Plank\n# Wood\v4 Plank = Log' > pack.txt

The bill is 8 Planks, with no warning. It should be 2 Logs, as it is with U+2028 there, or else the line should be refused. NOTES.md says that a line ends at any of Unicode's line breaks, and these are two of them. Word processors use the vertical tab for a manual line break.

### For the owner to decide
These look deliberate or are known, and I saw each of them.
- **A circle that doesn't settle can cost far more than a batch, and nothing warns of it.** With `4 Plank + Sawdust = Log` and `Sawdust = Plank`, `Kit = 400 Plank + 101 Sawdust` takes 126 Logs and leaves 126 Sawdust, but with 102 Sawdust it takes 101 Logs. It happens again at 106 and 111. README.md's remedy works, if the editor notices. Should the bill say when a by-product went uncounted?
- **Such a circle may not be on the page,** since it can run through a dropped step. With `Salt + 4 Gem = [Gem]`, `2 Sand + 2 Salt = 15 Rock` and `Gem + 4 Sand = [Rock]`, `Kit = 100 Gem + 100 Salt + 200 Sand` crafts 200 Sand just after a step gave 400, and shows no step for Salt.
- **A tool whose name starts with a number reads as a count.** `["3 Way Valve"]` and `[3 Way Valve]` both print `using 3 Way Valve`, and look the same in "What makes". The bills do differ.
- **The slips that README.md lists still give a wrong bill with no warning.** Counts invite one more: `[15 Bookshelves]` beside `[15 Bookshelf]` is a second, raw tool.
- **Returned containers aren't reused within a step,** so README.md's 10 Cakes take 30 Buckets, where a player needs 3.
- **Rule 7's known miss without counts isn't very rare.** It came up in 294 of 40,000 packs that were drawn to have rival tools and by-products.
- **Huge plans with by-products are slower with tool counts.** One of 19,000 steps, with a by-product in about 1 step of 30, took 14 s, and a like one without counts took 3 s. One of 80,000 steps that returns a tool 20,000 times took 77 s, against 39 s. Plans of 6,000 steps took about 2 s at most.
