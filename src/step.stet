// One line of the crafting order: all the batches of a recipe.
import ./book { ItemId, Recipe, Stack, count_in }

pub type Amount = Int where it >= 0

pub data Step {
  recipe: Recipe,
  // The products whose pick this recipe is. Any others are its by-products.
  picked_for: List<ItemId>,
  batches: Amount = 0,
  // How many of its by-products are used, in all.
  by_products_used: List<Stack> = [],
  // The by-products that are left over rather than used, since they're in a circle.
  uncounted: List<ItemId> = [],
}

// Names the step whatever its position, since no other is picked for the same product.
pub fn Step.key(self) -> ItemId { @picked_for[0] }

pub fn Step.forget_count(edit self) {
  @batches = 0
  @by_products_used.clear()
  @uncounted.clear()
}

pub fn Step.has_tool_count(self) -> Bool { @recipe.tools.any(tool => tool.count > 1) }

// How many of the item all the batches give.
pub fn Step.made(self, item: ItemId) -> Amount { @batches * @recipe.batch_size(item) }

// The counts are for one batch.
pub fn Step.by_products(self) -> List<Stack> {
  claim every item: ItemId {
    count_in(result, item)
      == if @picked_for.has(item) { 0 } else { count_in(@recipe.products, item) }
  }

  @recipe.products.filter(stack => not @picked_for.has(stack.item))
}

pub fn Step.has_by_products(self) -> Bool {
  @recipe.products.any(stack => not @picked_for.has(stack.item))
}

pub fn Step.uncounted_by_products(self) -> List<Stack> {
  claim every item: ItemId {
    is_listed = @uncounted.has(item) and not @picked_for.has(item)
    count_in(result, item) == if is_listed { count_in(@recipe.products, item) } else { 0 }
  }

  @by_products().filter(stack => @uncounted.has(stack.item))
}
