// Which pairs of steps are worth turning round. The order only changes a count through which of a
// tool's users come before the steps that use it up, and which by-products come in time. Each pair
// has its earlier step first.
part of reordering

// A step runs fewer batches only if it's needed less for all the products that it's picked for.
fn OrderSearch.pairs_to_save(edit self, trial: Trial) -> List<(Int, Int)> {
  costly = costly_tools(trial.counted)
  made_with = @steps.first_where(step => step.picked_for.has(@to_save))?.picked_for else [@to_save]
  var pairs = List<(Int, Int)>()
  for item in made_with {
    if costly.has(item) { pairs += @saving_pairs(trial, item) }
    pairs += @late_pairs(trial, item)
  }

  pairs
}

// Which way the need for an item, or a step's batches, would have to change.
type Direction = fewer | more

fn Direction.opposite(self) -> Direction {
  if self is :fewer { :more } else { :fewer }
}

// No order takes fewer of the item unless it turns one of these pairs round.
fn OrderSearch.pairs_to_lessen(edit self, trial: Trial, item: ItemId) -> List<(Int, Int)> {
  var starts: List<(ItemId, Direction)> = [(item, :fewer)]
  for giver in trial.counted.steps_with(item, :by_product) {
    starts += @changes_for_batches(trial, giver, :fewer)
  }

  changes = graph.reachable(starts, ((needed, direction)) => {
    trial.counted.postings_of(needed).flat_map(posting => {
      @changes_for_batches(
        trial,
        posting.step,
        if posting.is_use() { direction } else { direction.opposite() },
      )
    })
  })

  costly = costly_tools(trial.counted)
  var pairs = List<(Int, Int)>()
  for (needed, direction) in changes {
    match direction {
      :fewer => {
        if costly.has(needed) { pairs += @saving_pairs(trial, needed) }
        pairs += @late_pairs(trial, needed)
      }
      :more => pairs += @wasting_pairs(trial, needed)
    }
  }

  pairs
}

// A step's batches follow the need for what it's picked for. More of them than at the start would
// take more of that, unless fewer are then given as by-products.
fn OrderSearch.changes_for_batches(
  self,
  trial: Trial,
  at: Int,
  direction: Direction,
) -> List<(ItemId, Direction)> {
  step = trial.counted.steps[at]
  is_in_vain = direction is :more
    and step.batches >= @steps[trial.order[at]].batches
    and step.picked_for.any(
      item => @to_beat.has(item) and not trial.counted.has_role(item, :by_product)
    )
  if is_in_vain { [] } else { step.picked_for.map(item => (item, direction)) }
}

// Each user that decides the tool's shortfall would have to pass a step that uses the tool up. It's
// enough to try the user that has the fewest to choose from.
fn OrderSearch.saving_pairs(edit self, trial: Trial, tool: ItemId) -> List<(Int, Int)> {
  consumers = trial.counted.steps_with(tool, :ingredient)
  var choices = List<List<(Int, Int)>>()
  for user in deciding_users(trial.counted, tool) {
    choices.push(@pairs_to_pass(trial, consumers, user))
  }

  choices.min_by(pairs => pairs.size) else panic("some user makes a tool costly")
}

// A step that gives the item could pass one that it comes too late for.
fn OrderSearch.late_pairs(edit self, trial: Trial, item: ItemId) -> List<(Int, Int)> {
  users = trial.counted.users(item)
  var pairs = List<(Int, Int)>()
  for giver in trial.counted.steps_with(item, :by_product) {
    if users.first() is some(user) and user < giver { pairs += @pairs_to_pass(trial, users, giver) }
  }

  pairs
}

// Pairs a step with each of the others that's before it and needn't be. These are positions in
// the trial.
fn OrderSearch.pairs_to_pass(
  edit self,
  trial: Trial,
  others: [Int],
  step: Int,
) -> List<(Int, Int)> {
  @spend(others.size)
  fixed = @up_to(trial.order[step])
  passable = others.filter(at => at < step and not fixed.has(trial.order[at]))
  passable.map(at => (trial.order[at], trial.order[step]))
}

// A tool that isn't saved takes more batches, whose by-products may save something else.
fn OrderSearch.wasting_pairs(edit self, trial: Trial, tool: ItemId) -> List<(Int, Int)> {
  consumers = trial.counted.steps_with(tool, :ingredient)
  var pairs = List<(Int, Int)>()
  for user in trial.counted.steps_with(tool, :tool) {
    @spend(consumers.size)
    pairs += consumers.filter(at => at > user).map(at => (trial.order[user], trial.order[at]))
  }

  pairs
}
