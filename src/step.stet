// One line of the crafting order: all the batches of a recipe.
import ./book { ItemId, Recipe }

pub type Amount = Int where it >= 0

pub data Step {
  recipe: Recipe,
  // The products whose pick this recipe is. Any others are its by-products.
  picked_for: List<ItemId>,
  batches: Amount = 0,
}

// How many of the item all the batches give.
pub fn Step.made(self, item: ItemId) -> Amount { @batches * @recipe.batch_size(item) }
