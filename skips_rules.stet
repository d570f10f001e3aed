// The terms that the claims about a lap's skips use, and their lemmas. None of it runs.

part of skips

pub spec fn skips_whole_chains(skips: [Bool], steps: [Step]) -> Bool {
  every index, step in steps {
    if step.dependency is some(on) and skips.get(on.request) == true { skips.get(index) == true }
  }
}

// Whether an event of the target's lap is skipped once a skip has been made, given the lap's
// earlier skips and the index of its next event.
pub spec fn is_lost(target: Target, steps: [Step], skips: [Bool], next: Int, index: Int) -> Bool {
  decreases index

  step = steps.get(index) else return false
  if skips.get(index) == true { return true }
  if index < next { return false }
  step.at < target.at
    or (step.dependency is some(on)
      and on.request < index
      and is_lost(target, steps, skips, next, on.request))
    or (target.whole_sessions
      and any i, other in steps { skips.get(i) == true or (i >= next and other.at < target.at) })
}

// Whether an event is `first`, or waits for it through a chain of marks.
pub spec fn hangs_on(steps: [Step], first: Int, index: Int) -> Bool {
  decreases index

  claim if result { index >= first }

  step = steps.get(index) else return false
  index == first
    or (step.dependency is some(on) and on.request < index and hangs_on(steps, first, on.request))
}

// Whether `skips` has gained just a request's waiters below an index, and `pending` has gained
// those of them that are new.
spec fn skips_waiters_below(
  end: Int,
  request: Int,
  steps: [Step],
  old_skips: [Bool],
  skips: [Bool],
  old_pending: [Size],
  pending: [Size],
) -> Bool {
  skips.size <= steps.size
    and pending.size >= old_pending.size
    and (every index in old_pending { pending.has(index) })
    and (every index in pending { old_pending.has(index) or waits_for(steps, index, request) })
    and (every index in 0..steps.size {
      is_skipped(skips, index)
          == (is_skipped(old_skips, index) or (index < end and waits_for(steps, index, request)))
        and (is_skipped(skips, index) == is_skipped(old_skips, index) or pending.has(index))
    })
    and every next in 0..=request {
      settled_count(skips, next) - settled_count(old_skips, next) == pending.size - old_pending.size
    }
}

// `settled_count` is code, so its lists have a limit. Only an importer's proof asks for that.
pub proof fn more_skips_settle_more(fewer: [Bool], more: [Bool], next: Size) {
  require fewer.size <= more.size <= Size.max_items(),
    every index, skipped in fewer { not skipped or more[index] }

  claim settled_count(fewer, next) <= settled_count(more, next)

  if next < fewer.size {
    prove fewer[next..].count(skipped => skipped)
      <= more[next..fewer.size].count(skipped => skipped)
  }
}

proof fn chain_is_skipped(skips: [Bool], steps: [Step], first: Size, index: Size) {
  require skips_whole_chains(skips, steps), skips.get(first) == true
  decreases index

  claim if hangs_on(steps, first, index) { skips.get(index) == true }

  if steps.get(index)?.dependency is some(on) and on.request < index {
    chain_is_skipped(skips, steps, first, on.request)
  }
}
