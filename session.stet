// One session's progress through its events. It knows nothing of the other sessions, or of speed.

import ./laps { Laps }
import ./plan { Step, Steps, are_linked, fit_in_a_lap, waits_for }
import ./tempo { Position, Reached, farthest, position_of }

// Where an event belongs in the original plan, and where it's due in the slipped one.
pub data Turn { planned: Position, due: Position } where 0 <= planned <= due

// Where a skip goes to: a recorded time, in one of the laps.
pub data Target {
  at: Moment,
  lap: Size = 0,

  // Whether a session that has a skipped event in that lap skips the rest of the lap too.
  whole_sessions: Bool = false,
}

pub type Session {
  pub readonly steps: Frozen<Steps>,
  pub readonly laps: Laps,
  pub readonly lap: Size = 0,

  // For each event that this lap has got past, how far the replay had got when its response came.
  // A skip moves these on by its own distance, so that skipped time isn't think time.
  pub readonly responses: List<Reached?> = [],

  // Whether each of this lap's events is skipped. Those beyond its end aren't.
  pub readonly skips: List<Bool> = [],

  // The turn of the event that was released last, unless a skip or a drop has cleared its slip
  // since.
  pub readonly last: Turn? = none,

  // How far the replay had got at the latest drop, or 0 if there has been none since a skip. While
  // there's no `last`, the next event is due no sooner than this.
  pub readonly dropped_at: Reached = 0,

  // How many events it has released and skipped, in all laps.
  pub readonly released: Int = 0,
  pub readonly skipped: Int = 0,
}
  claim @responses.size == 0 or @responses.size < @steps.size
  claim fit_in_a_lap(@steps.value, @laps.length)
  claim are_linked(@steps.value)
  claim if @last is some(last) { @previous_place() is some(place) and last.planned <= place }
  claim if @last is some(last) { last.due <= farthest }

  // The next event is never a skipped one, and an event whose request is skipped is skipped too.
  claim @skips.size <= @steps.size
  claim not is_set(@skips, @responses.size) and skips_whole_chains(@skips, @steps.value)

  // Each event that's settled is counted once.
  claim @released >= 0 and @skipped >= 0
  claim @released + @skipped == @lap * @steps.size + settled_count(@skips, @responses.size)

  // It never goes beyond the end of the last lap.
  claim if @laps.repeat is :times(count) {
    @lap < count or (@lap == count and @responses.size == 0 and @skips.size == 0)
  }

pub fn Session.new(take steps: Frozen<Steps>, laps: Laps) -> Session {
  proved require fit_in_a_lap(steps.value, laps.length) and are_linked(steps.value)

  Session { steps, laps }
}

// Returns the index of the next event.
pub fn Session.index(self) -> Size { @responses.size }

// Whether a skip to a lap would leave its counts room to grow.
pub fn Session.can_count_to(self, lap: Size) -> Bool { (i128(lap) + 1) * @steps.size <= 1 << 55 }

// It takes 2^55 events released or dropped to get here, which is 1,000 years at one a microsecond.
pub fn count_overflowed() -> never { panic("a session has had too many events to count") }

pub fn Session.is_finished(self) -> Bool { @steps.is_empty() or not @laps.has(@lap) }

// Whether an event has been released or skipped.
pub fn Session.has_settled(self, lap: Size, index: Size) -> Bool {
  index < @steps.size
    and (lap < @lap or (lap == @lap and (index < @index() or is_set(@skips, index))))
}

// Returns the next event's turn, or none if the session is finished or waiting for a response.
pub fn Session.turn(self) -> Turn? {
  claim (result is none) == (@is_finished() or @lacks_response())
  claim if result is some(turn) { @allows(turn.due) }
  claim if result is some(turn) { @is_first_chance(turn.due) }
  claim if result is some(turn) { @explains_slip(turn) }

  @turn_supposing(none)
}

// The same, but a response that's still missing is supposed to come at `supposed`.
pub fn Session.turn_supposing(self, supposed: Reached?) -> Turn? {
  if @is_finished() { return none }
  step = @steps[@index()]
  planned = @laps.position(@lap, step.offset)
  var due = planned
  if @last is some(last) {
    // A response is what spaces out a dependent event. Any other keeps its distance from the last.
    spacing = if step.dependency is not none {
      0
    } else if @index() == 0 {
      position_of(@laps.gap)
    } else {
      planned - last.planned
    }

    due = max(due, last.due + spacing)
  } else {
    due = max(due, @dropped_at)
  }

  if step.dependency is some(on) {
    response = try (@responses[on.request] else supposed)
    due = max(due, response + position_of(on.think))
  }

  Turn { planned, due }
}

// Makes room for the next event's response.
pub fn Session.reserve_release(edit self) { @responses.reserve(1) }

// Moves past the next event, and returns its turn.
pub fn Session.release(edit self) -> Turn {
  require @turn() is some(next) and next.due <= farthest

  claim result == (old self).turn() and @last == result
  claim @follows(old self)

  turn = @turn() else never
  @last = turn
  @released = @released.checked_add(1) else count_overflowed()
  @responses.push(none)
  move_on(edit @lap, edit @responses, edit @skips, @steps.size)
  turn
}

// Skips what's before a target, as the replay jumps `distance` through the plan to get there.
pub fn Session.skip(edit self, target: Target, distance: Reached) {
  require @laps.has(target.lap), @can_count_to(target.lap)
  proved require @has_responses_by(farthest - distance)

  claim @follows_skip(old self, target, distance)

  if @is_finished() { return }
  @last = none
  @dropped_at = 0
  for edit response in @responses { response = response.map(reached => reached + distance) }
  if target.lap < @lap { return }
  if target.lap > @lap {
    @lap = target.lap
    @responses.clear()
    @skips.clear()
  }

  spec earlier = @skips
  @skips = skips_after(target, @steps.value, @skips, @responses.size)
  proof more_skips_settle_more(earlier, @skips, @responses.size)
  @skipped = @lap * @steps.size + settled_count(@skips, @responses.size) - @released
  move_on(edit @lap, edit @responses, edit @skips, @steps.size)
}

// Returns which events of the target's lap are skipped, given those that already were, and the
// index of the next.
fn skips_after(target: Target, steps: [Step], skips: [Bool], next: Size) -> List<Bool> {
  proved require next <= steps.size and skips.size <= steps.size and asks_only_earlier(steps)

  claim result.size == steps.size and every index, is_skipped in result {
    is_skipped == is_lost(target, steps, skips, next, index)
  }

  loses_rest =
    target.whole_sessions and (skips.has(true) or steps[next..].any(step => step.at < target.at))
  var after = List<Bool>()
  for index, step in steps {
    lacks_request = step.dependency is some(on) and after[on.request]
    after.push(
      is_set(skips, index)
        or (index >= next and (step.at < target.at or lacks_request or loses_rest))
    )
  }

  after
}

// Skips the next event, and goes on from `reached` with no slip carried.
pub fn Session.drop_next(edit self, reached: Reached) {
  require not @is_finished()

  claim @follows_drop(old self, reached)

  @last = none
  @dropped_at = reached
  lost = skip_chain(edit @skips, @steps.value, @responses.size)
  @skipped = @skipped.checked_add(lost) else count_overflowed()
  move_on(edit @lap, edit @responses, edit @skips, @steps.size)
}

// Skips an event, and each one that would be left waiting for a response that can't come. Returns
// how many that is.
fn skip_chain(edit skips: List<Bool>, steps: [Step], first: Size) -> Int {
  proved require first < steps.size and skips.size <= steps.size and not is_set(skips, first)
  proved require are_linked(steps) and skips_whole_chains(skips, steps)

  claim skips.size <= steps.size and skips_whole_chains(skips, steps)
  claim every index in 0..steps.size {
    is_set(skips, index) == (is_set(old skips, index) or hangs_on(steps, first, index))
  }

  claim result >= 1 and settled_count(skips, first) == settled_count(old skips, first) + result

  set(edit skips, first)

  // These are skipped, and those that wait for them are still to be.
  var pending: List<Size> = [first], count = 1
  while pending.pop() is some(request) {
    invariant skips.size <= steps.size and is_set(skips, first)
    invariant count >= 1 and settled_count(skips, first) == settled_count(old skips, first) + count
    invariant every index in pending { index < steps.size and hangs_on(steps, first, index) }
    invariant every index in 0..steps.size {
      if is_set(old skips, index) {
        is_set(skips, index)
      } else if is_set(skips, index) {
        hangs_on(steps, first, index)
      }
    }

    invariant every index, step in steps {
      if step.dependency is some(on) and is_set(skips, on.request) {
        is_set(skips, index) or pending.has(on.request)
      }
    }

    decreases steps.size - settled_count(skips, first) + pending.size

    count += skip_waiters(edit skips, edit pending, steps, request)
  }

  prove every index in 0..steps.size {
    if hangs_on(steps, first, index) { is_set(skips, index) }
  } by {
    chain_is_skipped(skips, steps, first, index)
  }

  count
}

// Skips the events that wait for a request. Those that weren't skipped yet are added to `pending`,
// and counted.
fn skip_waiters(
  edit skips: List<Bool>,
  edit pending: List<Size>,
  steps: [Step],
  request: Size,
) -> Size {
  proved require request < steps.size and skips.size <= steps.size and are_linked(steps)

  claim skips_waiters_below(steps.size, request, steps, old skips, skips, old pending, pending)
  claim result == pending.size - old pending.size

  before = pending.size
  var waiter = steps[request].links.first_waiter
  while waiter is some(index) {
    invariant if waiter is some(next) { waits_for(steps, next, request) }
    invariant skips_waiters_below(
      waiter else steps.size,
      request,
      steps,
      old skips,
      skips,
      old pending,
      pending,
    )
    decreases steps.size - (waiter else steps.size)

    if not is_set(skips, index) {
      set(edit skips, index)
      pending.push(index)
    }

    waiter = steps[index].links.next_waiter
  }

  pending.size - before
}

fn set(edit skips: List<Bool>, index: Size) {
  proved require not is_set(skips, index)

  claim skips.size == max(old skips.size, index + 1)
  claim every other: Size {
    is_set(skips, other) == (other == index or is_set(old skips, other))
  }

  claim every next in 0..=index {
    settled_count(skips, next) == settled_count(old skips, next) + 1
  }

  skips.grow_to(index + 1, false)
  skips[index] = true
}

// Goes past any skipped events, and on to the next lap if none of this one's `size` is left.
fn move_on(edit lap: Size, edit responses: List<Reached?>, edit skips: List<Bool>, size: Size) {
  proved require responses.size <= size and skips.size <= size

  // It settles nothing more.
  spec settled = settled_count(old skips, old responses.size)
  claim lap * size + settled_count(skips, responses.size) == old lap * size + settled

  // It passes just the skipped events that come next, and gives them no response.
  claim if lap == old lap {
    skips == old skips
      and responses.size < size
      and not is_set(skips, responses.size)
      and (old responses).is_prefix_of(responses)
      and every index in old responses.size..responses.size {
        responses[index] is none and is_set(skips, index)
      }
  } else {
    lap == old lap + 1
      and responses.size == 0
      and skips.size == 0
      and every index in old responses.size..size { is_set(old skips, index) }
  }

  while is_set(skips, responses.size) {
    decreases skips.size - responses.size

    responses.push(none)
  }

  if responses.size == size {
    lap = Size.of(lap + 1) else count_overflowed()
    responses.clear()
    skips.clear()
  }
}

fn is_set(skips: [Bool], index: Size) -> Bool { index < skips.size and skips[index] }

// Counts a lap's events that are settled: those before the next, and those skipped further on.
fn settled_count(skips: [Bool], next: Size) -> Int {
  claim result
    == range_list(0, max(next, skips.size)).count(index => index < next or skips.get(index) == true)

  next + if next < skips.size { skips[next..].count(is_skipped => is_skipped) } else { 0 }
}

// Only an event's first response counts, and nothing waits for one from an earlier lap, or for one
// to a skipped event.
pub fn Session.respond(edit self, lap: Size, index: Size, reached: Reached) {
  require @has_settled(lap, index)

  claim identical(self, Session { ..old self, responses: @responses })
    and @index() == (old self).index()
  claim every i, response in old @responses {
    @responses[i]
      == if i == index and lap == @lap and not is_set(@skips, i) and response is none {
        some(reached)
      } else {
        response
      }
  }

  claim if (old self).turn() is not none { @turn() == (old self).turn() }
  claim if @turn() is not none { @turn() == (old self).turn_supposing(reached) }

  if lap == @lap and not is_set(@skips, index) and @responses[index] is none {
    @responses[index] = reached
  }
}

// The rest is only for claims.

spec fn skips_whole_chains(skips: [Bool], steps: [Step]) -> Bool {
  every index, step in steps {
    if step.dependency is some(on) and skips.get(on.request) == true { skips.get(index) == true }
  }
}

spec fn asks_only_earlier(steps: [Step]) -> Bool {
  every index, step in steps {
    if step.dependency is some(on) { on.request < index }
  }
}

// Whether an event of the target's lap is skipped once a skip has been made, given the lap's
// earlier skips and the index of its next event.
spec fn is_lost(target: Target, steps: [Step], skips: [Bool], next: Int, index: Int) -> Bool {
  decreases index

  step = steps.get(index) else return false
  if skips.get(index) == true { return true }
  if index < next { return false }
  step.at < target.at
    or (step.dependency is some(on)
      and on.request < index
      and is_lost(target, steps, skips, next, on.request))
    or (target.whole_sessions
      and any i, other in steps { skips.get(i) == true or (i >= next and other.at < target.at) })
}

// Whether a skip settles an event, if it isn't settled yet.
pub spec fn Session.loses(self, target: Target, lap: Int, index: Int) -> Bool {
  if lap != target.lap { return lap < target.lap }
  if lap == @lap {
    is_lost(target, @steps.value, @skips, @responses.size, index)
  } else {
    is_lost(target, @steps.value, [], 0, index)
  }
}

// Whether this session is what a skip of a distance leaves of `before`.
pub spec fn Session.follows_skip(self, before: Session, target: Target, distance: Int) -> Bool {
  identical(@steps, before.steps)
    and @laps == before.laps
    and @released == before.released
    and @last == (if before.is_finished() { before.last } else { none })
    and (before.is_finished() or @dropped_at == 0)
    and @keeps_waits_of(before, distance)
    and (every index in 0..@steps.size {
      @has_skipped(index)
        == if @lap == target.lap {
          before.loses(target, @lap, index)
        } else {
          @lap == before.lap and before.has_skipped(index)
        }
    })
    and every lap: Size {
      every index in 0..@steps.size {
        @has_settled(lap, index)
          == (before.has_settled(lap, index) or before.loses(target, lap, index))
      }
    }
}

// Whether an event is `first`, or waits for it through a chain of marks.
spec fn hangs_on(steps: [Step], first: Int, index: Int) -> Bool {
  decreases index

  claim if result { index >= first }

  step = steps.get(index) else return false
  index == first
    or (step.dependency is some(on) and on.request < index and hangs_on(steps, first, on.request))
}

// `settled_count` is code, so its lists have a limit. Only an importer's proof asks for that.
proof fn more_skips_settle_more(fewer: [Bool], more: [Bool], next: Size) {
  require fewer.size <= more.size <= Size.max_items(),
    every index, is_skipped in fewer { not is_skipped or more[index] }

  claim settled_count(fewer, next) <= settled_count(more, next)

  if next < fewer.size {
    prove fewer[next..].count(is_skipped => is_skipped)
      <= more[next..fewer.size].count(is_skipped => is_skipped)
  }
}

proof fn chain_is_skipped(skips: [Bool], steps: [Step], first: Size, index: Size) {
  require skips_whole_chains(skips, steps), skips.get(first) == true
  decreases index

  claim if hangs_on(steps, first, index) { skips.get(index) == true }

  if steps.get(index)?.dependency is some(on) and on.request < index {
    chain_is_skipped(skips, steps, first, on.request)
  }
}

// Whether `skips` has gained just a request's waiters below an index, and `pending` has gained
// those of them that are new.
spec fn skips_waiters_below(
  end: Int,
  request: Int,
  steps: [Step],
  old_skips: [Bool],
  skips: [Bool],
  old_pending: [Size],
  pending: [Size],
) -> Bool {
  skips.size <= steps.size
    and pending.size >= old_pending.size
    and (every index in old_pending { pending.has(index) })
    and (every index in pending { old_pending.has(index) or waits_for(steps, index, request) })
    and (every index in 0..steps.size {
      is_set(skips, index)
          == (is_set(old_skips, index) or (index < end and waits_for(steps, index, request)))
        and (is_set(skips, index) == is_set(old_skips, index) or pending.has(index))
    })
    and every next in 0..=request {
      settled_count(skips, next) - settled_count(old_skips, next) == pending.size - old_pending.size
    }
}

// Whether a drop settles an event, if it isn't settled yet.
pub spec fn Session.drops(self, lap: Int, index: Int) -> Bool {
  lap == @lap and hangs_on(@steps.value, @responses.size, index)
}

// Whether this session is what a drop at a position leaves of `before`.
pub spec fn Session.follows_drop(self, before: Session, reached: Int) -> Bool {
  identical(@steps, before.steps)
    and @laps == before.laps
    and @released == before.released
    and @skipped > before.skipped
    and @last is none
    and @dropped_at == reached
    and @keeps_waits_of(before, 0)
    and (every index in 0..@steps.size {
      @has_skipped(index)
        == (@lap == before.lap and (before.has_skipped(index) or before.drops(@lap, index)))
    })
    and every lap: Size {
      every index in 0..@steps.size {
        @has_settled(lap, index) == (before.has_settled(lap, index) or before.drops(lap, index))
      }
    }
}

// Whether it has just the responses that `before` had in this lap, each as long ago as it was
// before the replay jumped a distance.
pub spec fn Session.keeps_waits_of(self, before: Session, distance: Int) -> Bool {
  every index, response in @responses {
    if @lap == before.lap and before.responses.get(index) is some(some(was)) {
      response is some(moved) and moved == was + distance
    } else {
      response is none
    }
  }
}

pub spec fn Session.has_responses_by(self, position: Int) -> Bool {
  every response in @responses {
    if response is some(reached) { reached <= position }
  }
}

pub spec fn Session.has_skipped(self, index: Int) -> Bool { @skips.get(index) == true }

spec fn Session.lacks_response(self) -> Bool {
  @steps.get(@responses.size) is some(step)
    and step.dependency is some(on)
    and not (@responses.get(on.request) is some(some(_)))
}

// Whether the next event may go at a position: the original plan has reached it, and if it waits
// for a response, then that came at least its think time ago.
pub spec fn Session.allows(self, position: Position) -> Bool {
  step = @steps.get(@responses.size) else return false
  on = step.dependency else return @laps.position(@lap, step.offset) <= position
  @laps.position(@lap, step.offset) <= position
    and @responses.get(on.request) is some(some(response))
    and response + on.think.micros() * 1_000_000 <= position
}

// Whether this session is exactly one release on from `before`, and has no response to that event.
// Any other event that it has got past was already skipped.
pub spec fn Session.follows(self, before: Session) -> Bool {
  identical(@steps, before.steps)
    and @laps == before.laps
    and @released == before.released + 1
    and @skipped == before.skipped
    and if @lap == before.lap {
      @skips == before.skips
        and @responses.size > before.responses.size
        and every index, response in @responses {
          if index < before.responses.size {
            response == before.responses[index]
          } else {
            response is none and (index == before.responses.size or before.has_skipped(index))
          }
        }
    } else {
      @lap == before.lap + 1
        and @responses.size == 0
        and @skips.size == 0
        and every index in before.responses.size + 1..@steps.size { before.has_skipped(index) }
    }
}

// Where the original plan has the event before the next one, if there is one.
spec fn Session.previous_place(self) -> Position? {
  if @responses.size > 0 {
    return @laps.position(@lap, (try @steps.get(@responses.size - 1)).offset)
  }

  if @lap == 0 { none } else { @laps.position(@lap - 1, (try @steps.last()).offset) }
}

// Whether a position is far enough from the last event's turn: `lap_gap` at the start of a lap, and
// the plan's own distance for an event that isn't marked. After a drop, it just can't be before
// that.
spec fn Session.leaves_room(self, position: Int) -> Bool {
  last = @last else return @dropped_at <= position
  step = @steps.get(@responses.size) else return false
  if @responses.size == 0 { return last.due + @laps.gap.micros() * 1_000_000 <= position }
  room = if step.dependency is none { @laps.position(@lap, step.offset) - last.planned } else { 0 }
  last.due + room <= position
}

// Whether the rules let the next event go at this position, and at none before it.
pub spec fn Session.is_first_chance(self, due: Position) -> Bool {
  every position: Position {
    (@allows(position) and @leaves_room(position)) == (position >= due)
  }
}

// How long after its recorded place the response that the next event waits for came, if it did.
spec fn Session.response_delay(self) -> Int {
  step = @steps.get(@responses.size) else return 0
  on = step.dependency else return 0
  some(some(response)) = @responses.get(on.request) else return 0
  max(0, response - @laps.position(@lap, step.offset - on.think))
}

// Whether a turn has slipped no more than the last one had, than its own response was slow, or than
// a drop came after its place. So without drops, a session whose responses are all on time never
// slips.
pub spec fn Session.explains_slip(self, turn: Turn) -> Bool {
  carried = if @last is some(last) { last.due - last.planned } else { @dropped_at - turn.planned }
  turn.due - turn.planned <= max(carried, @response_delay())
}
