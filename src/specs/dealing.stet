// For claims about work that's dealt out in turn to several workers.

// What one worker gets of the first `count` items.
pub spec fn dealt(count: Int, worker: Int, workers: Int, amount: fn(Int) -> Int) -> Int {
  decreases max(count, 0)

  if count <= 0 or workers <= 0 { return 0 }
  dealt(count - 1, worker, workers, amount)
    + if (count - 1) % workers == worker { amount(count - 1) } else { 0 }
}

pub proof fn all_is_dealt(count: Int, workers: Int, amount: fn(Int) -> Int) {
  require count >= 0, workers > 0
  decreases count

  claim range_list(0, workers).sum(worker => dealt(count, worker, workers, amount))
    == range_list(0, count).sum(item => amount(item))

  if count > 0 {
    all_is_dealt(count - 1, workers, amount)
    one_worker_gets_it(count - 1, workers, workers, amount)
  }
}

proof fn one_worker_gets_it(item: Int, first: Int, workers: Int, amount: fn(Int) -> Int) {
  require item >= 0, workers > 0, first >= 0
  decreases first

  claim range_list(0, first).sum(worker => dealt(item + 1, worker, workers, amount))
    == range_list(0, first).sum(worker => dealt(item, worker, workers, amount))
      + if item % workers < first { amount(item) } else { 0 }

  if first > 0 { one_worker_gets_it(item, first - 1, workers, amount) }
}

pub proof fn workers_have_all<T>(
  partials: [T],
  count: Int,
  held: fn(T) -> Int,
  amount: fn(Int) -> Int,
) {
  require count >= 0, partials.size > 0
  require every worker, partial in partials {
    held(partial) <= dealt(count, worker, partials.size, amount)
  }

  claim partials.sum(held) <= range_list(0, count).sum(item => amount(item))
  claim (any worker, partial in partials {
    held(partial) < dealt(count, worker, partials.size, amount)
  }) or partials.sum(held) == range_list(0, count).sum(item => amount(item))

  all_is_dealt(count, partials.size, amount)
  first_workers_have_theirs(partials, partials.size, count, held, amount)
}

proof fn first_workers_have_theirs<T>(
  partials: [T],
  first: Int,
  count: Int,
  held: fn(T) -> Int,
  amount: fn(Int) -> Int,
) {
  spec due = range_list(0, first).sum(worker => dealt(count, worker, partials.size, amount))

  require 0 <= first <= partials.size,
    every worker, partial in partials {
      held(partial) <= dealt(count, worker, partials.size, amount)
    }

  decreases first

  claim partials[..first].sum(held) <= due
  claim (any worker, partial in partials {
    held(partial) < dealt(count, worker, partials.size, amount)
  }) or partials[..first].sum(held) == due

  if first > 0 {
    first_workers_have_theirs(partials, first - 1, count, held, amount)
  }
}
