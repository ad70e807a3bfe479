# A small technology mod pack. Try finding the Quarry.

# Wood and stone
4 Plank = Log
6 Plank = Log + [Saw] @ Workbench
4 Stick = 2 Plank
4 Torch = Coal + Stick
Chest = 8 Plank @ Workbench
Wooden Pickaxe = 3 Plank + 2 Stick @ Workbench
Furnace = 8 Cobblestone @ Workbench
8 Glass = 8 Sand + Coal + [Furnace]
Sand = Cobblestone + [Macerator]
raw: Sand

# Metals
8 Iron Ingot = 8 Iron Ore + Coal + [Furnace]
8 Iron Ingot = 8 Iron Dust + Coal + [Furnace]  # A loop, unless you already have a Macerator.
9 Iron Ingot = Iron Block
Iron Block = 9 Iron Ingot @ Workbench
2 Iron Dust + Copper Dust = Iron Ore + [Macerator]
8 Copper Ingot = 8 Copper Ore + Coal + [Furnace]
8 Copper Ingot = 8 Copper Dust + Coal + [Furnace]
2 Copper Dust = Copper Ore + [Macerator]
Steel Ingot + Slag = Iron Ingot + 2 Coal + [Blast Furnace]
Diamond Block = 9 Diamond @ Workbench
9 Diamond = Diamond Block

# Hand tools
Hammer = 5 Iron Ingot + 2 Stick @ Workbench
Cutter = 3 Iron Plate + 2 Iron Ingot @ Workbench
Saw = 3 Iron Ingot + Flint @ Workbench

# Parts
Iron Plate = 2 Iron Ingot + [Hammer]
Iron Plate = Iron Ingot + [Metal Press]
Copper Plate = 2 Copper Ingot + [Hammer]
Copper Plate = Copper Ingot + [Metal Press]
3 Copper Wire = Copper Plate + [Cutter]
3 Rubber = Resin + [Furnace]
Cable = Copper Wire + Rubber
Circuit = 6 Cable + 2 Redstone + Iron Plate @ Workbench
Machine Casing = 8 Iron Plate @ Workbench
Wooden Gear = 4 Stick @ Workbench
Steel Gear = 4 Steel Ingot + Wooden Gear @ Workbench

# Liquids. The buckets come back empty.
Bucket = 3 Iron Ingot @ Workbench
Water Bucket = Bucket + Water
Oil Bucket = Bucket + Oil
4 Concrete + Bucket = 6 Slag + 2 Sand + Water Bucket
2 Grease + Bucket = Oil Bucket + Resin

# Machines
Blast Furnace = Furnace + 5 Iron Plate @ Workbench
Macerator = Machine Casing + Circuit + 3 Flint + 2 Cobblestone @ Workbench
Metal Press = Machine Casing + Iron Block + 2 Redstone @ Workbench
Mining Drill = 3 Diamond + 5 Steel Ingot + Circuit @ Workbench
Quarry = Mining Drill + Machine Casing + 4 Steel Gear + 2 Circuit + Chest + 2 Glass + 8 Concrete + 4 Grease @ Workbench

# Enchanting. The bookshelves stand around the table, and aren't used up.
Book = 3 Paper + Leather
Bookshelf = 6 Plank + 3 Book @ Workbench
Enchanting Table = Book + 2 Diamond + 4 Obsidian @ Workbench
Enchanted Book = Book + 3 Lapis + [15 Bookshelf] + [Enchanting Table]
