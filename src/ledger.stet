// Counts how many batches each step runs in a given order, once by-products have covered what they
// can. A plan with by-products takes its batches from here, and checks them. Any plan whose recipes
// have several products also has its possible orders counted here, to choose among them.
//
// An amount that's too large to count is held at the largest Int here, and Plan reports it.
import graph
import ./book { ItemId, Stack }
import ./step { Amount, Step }
import ./wishes

pub type Role = ingredient | tool | by_product

// What one batch of a step does with an item.
pub data Posting { step: Size, role: Role, count: Amount }

pub fn Posting.is_use(self) -> Bool { @role is not :by_product }

pub type Ledger {
  pub readonly steps: List<Step>,
  goal: Stack,
  // Each item's postings are in the crafting order.
  postings: Map<ItemId, List<Posting>>,
}

// The same recipes in the same order, picked for the same items.
spec fn differ_in_counts(before: [Step], after: [Step]) -> Bool {
  after.size == before.size and every at, step in after {
    step.recipe == before[at].recipe and step.picked_for == before[at].picked_for
  }
}

pub fn Ledger.new(take steps: List<Step>, goal: Stack) -> Ledger {
  claim differ_in_counts(old steps, result.steps)

  for edit step in steps { step.forget_count() }
  var ledger = Ledger.as_counted(steps, goal)
  ledger.count()
  ledger
}

// Keeps the batches that the steps have.
pub fn Ledger.as_counted(take steps: List<Step>, goal: Stack) -> Ledger {
  var postings = Map<ItemId, List<Posting>>()
  for at, step in steps {
    for stack in step.recipe.ingredients {
      postings.get_or_insert(stack.item, [])
        .push(Posting { step: at, role: :ingredient, count: stack.count })
    }

    for tool in step.recipe.tools {
      postings.get_or_insert(tool.item, [])
        .push(Posting { step: at, role: :tool, count: tool.count })
    }

    for stack in step.by_products() {
      postings.get_or_insert(stack.item, [])
        .push(Posting { step: at, role: :by_product, count: stack.count })
    }
  }

  Ledger { steps, goal, postings }
}

// A step is counted after those that use what it's picked for, and those that give that as a
// by-product. A giver only comes later if its own batches hang on this step's, in a circle.
fn Ledger.count(edit self) {
  var givers = Map<ItemId, List<Int>>()
  for step in @steps {
    for stack in step.by_products() {
      _ = givers.get_or_insert_by(stack.item, () => @givers(stack.item))
    }
  }

  if givers.is_empty() {  // This only saves time.
    for at in reverse 0..@steps.size { @steps[at].batches = @fewest_batches(at) }
    return
  }

  nodes = @steps.map(step => wishes.Node {
    needs: step.picked_for.flat_map(item => @users(item)),
    wishes: step.picked_for.filter(item => givers.has(item)),
  })

  hangs_on =
    graph.Graph.of_lists(nodes.map(node => node.needs + node.wishes.flat_map(item => givers[item])))
  circles = hangs_on.strongly_connected_components().labels
  order = wishes.sorted(nodes, givers).sorted_by(at => circles[at])
  for circle in order.chunks_by(at => circles[at]) { @settle(circle) }
  for item, _ in givers { @share_out(item) }
}

// An error that halves with each recount is gone by then, however large the amount. Some circles
// never settle, and swing between a batch too many and a batch too few.
const recounts_to_settle = 100

// Recounts the steps until they agree with each other. If that takes too long, it stops counting
// the by-products that close the circle and still keep changing.
fn Ledger.settle(edit self, circle: [Int]) {
  var recounts = 0
  loop {
    changed = @recount(circle)
    if changed.is_empty() { return }
    recounts += 1
    if recounts >= recounts_to_settle { @stop_counting(circle, Set.of(changed)) }
  }
}

// Returns the steps whose batches changed.
fn Ledger.recount(edit self, steps: [Int]) -> List<Int> {
  var changed = List<Int>()
  for at in steps {
    batches = @fewest_batches(at)
    if batches != @steps[at].batches { changed.push(at) }
    @steps[at].batches = batches
  }

  changed
}

fn Ledger.stop_counting(edit self, circle: [Int], take changed_later: Set<Int>) {
  for at in circle {
    _ = changed_later.swap_remove(at)
    for item in copy @steps[at].picked_for {
      for giver in @givers(item) {
        if changed_later.has(giver) { @steps[giver].uncounted.push_unique(item) }
      }
    }
  }
}

pub fn Ledger.fewest_batches(self, at: Size, ignoring: Role? = none) -> Amount {
  var batches: Amount = 0
  for item in @steps[at].picked_for {
    needed = Int(min(@shortfall(item, ignoring), Int.max_value()))
    batches = max(batches, needed.ceil_div(@steps[at].recipe.batch_size(item)))
  }

  batches
}

// How many of the item have to be made by its pick, or gathered.
pub fn Ledger.shortfall(self, item: ItemId, ignoring: Role? = none) -> i128 {
  var needed: i128 = if item == @goal.item { @goal.count } else { 0 }
  for posting in reverse @postings_of(item) {
    step = @steps[posting.step]
    if step.batches == 0 or posting.role == ignoring { continue }
    match posting.role {
      :ingredient => needed += posting.count.saturating_mul(step.batches)
      :tool => needed = max(needed, posting.count)
      :by_product => needed = max(needed - offered(step, item), 0)
    }
  }

  needed
}

fn offered(giver: Step, item: ItemId) -> Amount {
  if giver.uncounted.has(item) {
    0
  } else {
    giver.recipe.batch_size(item).saturating_mul(giver.batches)
  }
}

// What the item's by-products save is taken from the earliest steps that give it.
fn Ledger.share_out(edit self, item: ItemId) {
  var saved = @shortfall(item, ignoring: :by_product) - @shortfall(item)
  for giver in @givers(item) {
    count = Int(min(saved, offered(@steps[giver], item)))
    if count > 0 { @steps[giver].by_products_used.push(Stack { item, count }) }
    saved -= count
  }
}

// The items that a running step uses, but whose own steps needn't run.
pub fn Ledger.covered_items(self) -> List<ItemId> {
  idle = @steps.filter(step => step.batches == 0).flat_map(step => step.picked_for)
  idle.filter(item => @users(item).any(user => @steps[user].batches > 0))
}

pub fn Ledger.running_steps(take self) -> List<Step> {
  var steps = take @steps
  steps.retain(step => step.batches > 0)
  steps
}

// `held` is how many of the item are at hand just after the posting.
pub data Balance { posting: Posting, held: i128 }

// Follows an item through the crafting order, starting with this many of it.
pub fn Ledger.replay(self, item: ItemId, take held: i128) -> List<Balance> {
  var balances = List<Balance>()
  for posting in @postings_of(item) {
    step = @steps[posting.step]
    match posting.role {
      :ingredient => held -= posting.count.saturating_mul(step.batches)
      :tool => {}
      :by_product => held += offered(step, item)
    }

    balances.push(Balance { posting, held })
  }

  balances
}

// All that the steps use up, work with or give as by-products.
pub fn Ledger.items(self) -> List<ItemId> { @postings.keys() }

pub fn Ledger.postings_of(self, item: ItemId) -> [Posting] { @postings.get(item) else [] }

// The running steps that have the item in this role.
pub fn Ledger.steps_with(self, item: ItemId, role: Role) -> List<Int> {
  postings =
    @postings_of(item).filter(posting => posting.role == role and @steps[posting.step].batches > 0)
  postings.map(posting => Int(posting.step))
}

pub fn Ledger.has_role(self, item: ItemId, role: Role) -> Bool {
  @postings_of(item).any(posting => posting.role == role)
}

pub fn Ledger.users(self, item: ItemId) -> List<Int> {
  @postings_of(item).filter(posting => posting.is_use()).map(posting => Int(posting.step))
}

// The steps that give the item as a by-product in time for some use of it.
fn Ledger.givers(self, item: ItemId) -> List<Int> {
  postings = @postings_of(item)
  last_use = if item == @goal.item {
    postings.size
  } else {
    postings.find_last_where(posting => posting.is_use()) else return []
  }

  postings[..last_use].filter(posting => not posting.is_use()).map(posting => Int(posting.step))
}
