// One line of the crafting order: all the batches of a recipe.
import ./book { ItemId, Recipe, Stack }

pub type Amount = Int where it >= 0

pub data Step {
  recipe: Recipe,
  // The products whose pick this recipe is. Any others are its by-products.
  picked_for: List<ItemId>,
  batches: Amount = 0,
  // How many of its by-products are used, in all.
  taken: List<Stack> = [],
  // The by-products that are left over rather than used, since they're in a circle.
  uncounted: List<ItemId> = [],
}

// How many of the item all the batches give.
pub fn Step.made(self, item: ItemId) -> Amount { @batches * @recipe.batch_size(item) }

// The counts are for one batch.
pub fn Step.by_products(self) -> List<Stack> {
  @recipe.products.filter(stack => not @picked_for.has(stack.item))
}
