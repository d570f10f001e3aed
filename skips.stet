// Works out which events of one lap of one session are skipped, by a skip or by a drop.
//
// A list of `skips` says whether each of the lap's events is skipped. Those beyond its end aren't.

part skips_rules

import ./plan { Step, are_linked, waits_for }

// Where a skip goes to: a recorded time, in one of the laps.
pub data Target {
  at: Moment,
  lap: Size = 0,

  // Whether a session that has a skipped event in that lap skips the rest of the lap too.
  whole_sessions: Bool = false,
}

pub fn is_skipped(skips: [Bool], index: Size) -> Bool { index < skips.size and skips[index] }

// Counts a lap's events that are settled: those before the next, and those skipped further on.
pub fn settled_count(skips: [Bool], next: Size) -> Int {
  claim result
    == range_list(0, max(next, skips.size)).count(index => index < next or skips.get(index) == true)

  next + if next < skips.size { skips[next..].count(skipped => skipped) } else { 0 }
}

// Returns which events of the target's lap are skipped, given those that already were, and the
// index of the next.
pub fn skips_after(target: Target, steps: [Step], skips: [Bool], next: Size) -> List<Bool> {
  proved require next <= steps.size and skips.size <= steps.size and are_linked(steps)

  claim result.size == steps.size
    and every index, skipped in result { skipped == is_lost(target, steps, skips, next, index) }

  loses_rest =
    target.whole_sessions and (skips.has(true) or steps[next..].any(step => step.at < target.at))
  var after = List<Bool>()
  for index, step in steps {
    lacks_request = step.dependency is some(on) and after[on.request]
    after.push(
      is_skipped(skips, index)
        or (index >= next and (step.at < target.at or lacks_request or loses_rest))
    )
  }

  after
}

// Skips an event, and each one that would be left waiting for a response that can't come. Returns
// how many that is.
pub fn skip_chain(edit skips: List<Bool>, steps: [Step], first: Size) -> Int {
  proved require first < steps.size and skips.size <= steps.size and not is_skipped(skips, first)
  proved require are_linked(steps) and skips_whole_chains(skips, steps)

  claim skips.size <= steps.size and skips_whole_chains(skips, steps)
  claim every index in 0..steps.size {
    is_skipped(skips, index) == (is_skipped(old skips, index) or hangs_on(steps, first, index))
  }

  claim result >= 1 and settled_count(skips, first) == settled_count(old skips, first) + result

  mark_skipped(edit skips, first)

  // These are skipped, and those that wait for them are still to be.
  var pending: List<Size> = [first], count = 1
  while pending.pop() is some(request) {
    invariant skips.size <= steps.size and is_skipped(skips, first)
    invariant count >= 1 and settled_count(skips, first) == settled_count(old skips, first) + count
    invariant every index in pending { index < steps.size and hangs_on(steps, first, index) }
    invariant every index in 0..steps.size {
      if is_skipped(old skips, index) {
        is_skipped(skips, index)
      } else if is_skipped(skips, index) {
        hangs_on(steps, first, index)
      }
    }

    invariant every index, step in steps {
      if step.dependency is some(on) and is_skipped(skips, on.request) {
        is_skipped(skips, index) or pending.has(on.request)
      }
    }

    decreases steps.size - settled_count(skips, first) + pending.size

    count += skip_waiters(edit skips, edit pending, steps, request)
  }

  prove every index in 0..steps.size {
    if hangs_on(steps, first, index) { is_skipped(skips, index) }
  } by {
    chain_is_skipped(skips, steps, first, index)
  }

  count
}

// Skips the events that wait for a request. Those that weren't skipped yet are added to `pending`,
// and counted.
fn skip_waiters(
  edit skips: List<Bool>,
  edit pending: List<Size>,
  steps: [Step],
  request: Size,
) -> Size {
  proved require request < steps.size and skips.size <= steps.size and are_linked(steps)

  claim skips_waiters_below(steps.size, request, steps, old skips, skips, old pending, pending)
  claim result == pending.size - old pending.size

  before = pending.size
  var waiter = steps[request].links.first_waiter
  while waiter is some(index) {
    invariant if waiter is some(next) { waits_for(steps, next, request) }
    invariant skips_waiters_below(
      waiter else steps.size,
      request,
      steps,
      old skips,
      skips,
      old pending,
      pending,
    )
    decreases steps.size - (waiter else steps.size)

    if not is_skipped(skips, index) {
      mark_skipped(edit skips, index)
      pending.push(index)
    }

    waiter = steps[index].links.next_waiter
  }

  pending.size - before
}

fn mark_skipped(edit skips: List<Bool>, index: Size) {
  proved require not is_skipped(skips, index)

  claim skips.size == max(old skips.size, index + 1)
  claim every other: Size {
    is_skipped(skips, other) == (other == index or is_skipped(old skips, other))
  }

  claim every next in 0..=index {
    settled_count(skips, next) == settled_count(old skips, next) + 1
  }

  skips.grow_to(index + 1, false)
  skips[index] = true
}
