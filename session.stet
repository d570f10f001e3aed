// One session's progress through its events. It knows nothing of the other sessions, or of speed.

part session_rules

import ./laps { Laps }
import ./plan { Steps, are_linked, fit_in_a_lap }
import ./skips {
  Target, hangs_on, is_lost, is_skipped, more_skips_settle_more, settled_count, skip_chain,
  skips_after, skips_whole_chains,
}
import ./tempo { Position, Reached, farthest, position_of }

// Where an event belongs in the original plan, and where it's due in the slipped one.
pub data Turn { planned: Position, due: Position } where 0 <= planned <= due

pub type Session {
  pub readonly steps: Frozen<Steps>,
  pub readonly laps: Laps,
  pub readonly lap: Size = 0,

  // For each event that this lap has got past, how far the replay had got when its response came.
  // A skip moves these on by its own distance, so that skipped time isn't think time.
  pub readonly responses: List<Reached?> = [],

  // Whether each of this lap's events is skipped. Those beyond its end aren't.
  pub readonly skips: List<Bool> = [],

  // The turn of the event that was released last, unless a skip or a drop has cleared its slip
  // since.
  pub readonly last: Turn? = none,

  // How far the replay had got at the latest drop, or 0 if there has been none since a skip. While
  // there's no `last`, the next event is due no sooner than this.
  pub readonly dropped_at: Reached = 0,

  // How many events it has released and skipped, in all laps.
  pub readonly released: Int = 0,
  pub readonly skipped: Int = 0,
}
  claim @responses.size == 0 or @responses.size < @steps.size
  claim fit_in_a_lap(@steps.value, @laps.length)
  claim are_linked(@steps.value)
  claim if @last is some(last) { @previous_place() is some(place) and last.planned <= place }
  claim if @last is some(last) { last.due <= farthest }

  // The next event is never a skipped one, and an event whose request is skipped is skipped too.
  claim @skips.size <= @steps.size
  claim not is_skipped(@skips, @responses.size) and skips_whole_chains(@skips, @steps.value)

  // Each event that's settled is counted once.
  claim @released >= 0 and @skipped >= 0
  claim @released + @skipped == @lap * @steps.size + settled_count(@skips, @responses.size)

  // It never goes beyond the end of the last lap.
  claim if @laps.repeat is :times(count) {
    @lap < count or (@lap == count and @responses.size == 0 and @skips.size == 0)
  }

pub fn Session.new(take steps: Frozen<Steps>, laps: Laps) -> Session {
  proved require fit_in_a_lap(steps.value, laps.length) and are_linked(steps.value)

  Session { steps, laps }
}

// Returns the index of the next event.
pub fn Session.index(self) -> Size { @responses.size }

// Whether a skip to a lap would leave its counts room to grow.
pub fn Session.can_count_to(self, lap: Size) -> Bool { (i128(lap) + 1) * @steps.size <= 1 << 55 }

// It takes 2^55 events released or dropped to get here, which is 1,000 years at one a microsecond.
pub fn count_overflowed() -> never { panic("a session has had too many events to count") }

pub fn Session.is_finished(self) -> Bool { @steps.is_empty() or not @laps.has(@lap) }

// Whether an event has been released or skipped.
pub fn Session.has_settled(self, lap: Size, index: Size) -> Bool {
  index < @steps.size
    and (lap < @lap or (lap == @lap and (index < @index() or is_skipped(@skips, index))))
}

// Returns the next event's turn, or none if the session is finished or waiting for a response.
pub fn Session.turn(self) -> Turn? {
  claim (result is none) == (@is_finished() or @lacks_response())
  claim if result is some(turn) { @allows(turn.due) }
  claim if result is some(turn) { @is_first_chance(turn.due) }
  claim if result is some(turn) { @explains_slip(turn) }

  @turn_supposing(none)
}

// The same, but a response that's still missing is supposed to come at `supposed`.
pub fn Session.turn_supposing(self, supposed: Reached?) -> Turn? {
  if @is_finished() { return none }
  step = @steps[@index()]
  planned = @laps.position(@lap, step.offset)
  var due = planned
  if @last is some(last) {
    // A response is what spaces out a dependent event. Any other keeps its distance from the last.
    spacing = if step.dependency is not none {
      0
    } else if @index() == 0 {
      position_of(@laps.gap)
    } else {
      planned - last.planned
    }

    due = max(due, last.due + spacing)
  } else {
    due = max(due, @dropped_at)
  }

  if step.dependency is some(on) {
    response = try (@responses[on.request] else supposed)
    due = max(due, response + position_of(on.think))
  }

  Turn { planned, due }
}

// Makes room for the next event's response.
pub fn Session.reserve_release(edit self) { @responses.reserve(1) }

// Moves past the next event, and returns its turn.
pub fn Session.release(edit self) -> Turn {
  require @turn() is some(next) and next.due <= farthest

  claim result == (old self).turn() and @last == result
  claim @follows_release(old self)

  turn = @turn() else never
  @last = turn
  @released = @released.checked_add(1) else count_overflowed()
  @responses.push(none)
  move_on(edit @lap, edit @responses, edit @skips, @steps.size)
  turn
}

// Skips what's before a target, as the replay jumps `distance` through the plan to get there.
pub fn Session.skip(edit self, target: Target, distance: Reached) {
  require @laps.has(target.lap), @can_count_to(target.lap)
  proved require @has_responses_by(farthest - distance)

  claim @follows_skip(old self, target, distance)

  if @is_finished() { return }
  @last = none
  @dropped_at = 0
  for edit response in @responses { response = response.map(reached => reached + distance) }
  if target.lap < @lap { return }
  if target.lap > @lap {
    @lap = target.lap
    @responses.clear()
    @skips.clear()
  }

  spec earlier = @skips
  @skips = skips_after(target, @steps.value, @skips, @responses.size)
  proof more_skips_settle_more(earlier, @skips, @responses.size)
  @skipped = @lap * @steps.size + settled_count(@skips, @responses.size) - @released
  move_on(edit @lap, edit @responses, edit @skips, @steps.size)
}

// Skips the next event, and goes on from `reached` with no slip carried.
pub fn Session.drop_next(edit self, reached: Reached) {
  require not @is_finished()

  claim @follows_drop(old self, reached)

  @last = none
  @dropped_at = reached
  lost = skip_chain(edit @skips, @steps.value, @responses.size)
  @skipped = @skipped.checked_add(lost) else count_overflowed()
  move_on(edit @lap, edit @responses, edit @skips, @steps.size)
}

// Goes past any skipped events, and on to the next lap if none of this one's `size` is left.
fn move_on(edit lap: Size, edit responses: List<Reached?>, edit skips: List<Bool>, size: Size) {
  proved require responses.size <= size and skips.size <= size

  // It settles nothing more.
  spec settled = settled_count(old skips, old responses.size)
  claim lap * size + settled_count(skips, responses.size) == old lap * size + settled

  // It passes just the skipped events that come next, and gives them no response.
  claim if lap == old lap {
    skips == old skips
      and responses.size < size
      and not is_skipped(skips, responses.size)
      and (old responses).is_prefix_of(responses)
      and every index in old responses.size..responses.size {
        responses[index] is none and is_skipped(skips, index)
      }
  } else {
    lap == old lap + 1
      and responses.size == 0
      and skips.size == 0
      and every index in old responses.size..size { is_skipped(old skips, index) }
  }

  while is_skipped(skips, responses.size) {
    decreases skips.size - responses.size

    responses.push(none)
  }

  if responses.size == size {
    lap = Size.of(lap + 1) else count_overflowed()
    responses.clear()
    skips.clear()
  }
}

// Only an event's first response counts, and nothing waits for one from an earlier lap, or for one
// to a skipped event.
pub fn Session.respond(edit self, lap: Size, index: Size, reached: Reached) {
  require @has_settled(lap, index)

  claim identical(self, Session { ..old self, responses: @responses })
    and @index() == (old self).index()
  claim every i, response in old @responses {
    @responses[i]
      == if i == index and lap == @lap and not is_skipped(@skips, i) and response is none {
        some(reached)
      } else {
        response
      }
  }

  claim if (old self).turn() is not none { @turn() == (old self).turn() }
  claim if @turn() is not none { @turn() == (old self).turn_supposing(reached) }

  if lap == @lap and not is_skipped(@skips, index) and @responses[index] is none {
    @responses[index] = reached
  }
}
