// The terms that a session's claims use. None of it runs.

part of session

// Whether a skip settles an event, if it isn't settled yet.
pub spec fn Session.loses(self, target: Target, lap: Int, index: Int) -> Bool {
  if lap != target.lap { return lap < target.lap }
  if lap == @lap {
    is_lost(target, @steps.value, @skips, @responses.size, index)
  } else {
    is_lost(target, @steps.value, [], 0, index)
  }
}

// Whether this session is what a skip of a distance leaves of `before`.
pub spec fn Session.follows_skip(self, before: Session, target: Target, distance: Int) -> Bool {
  identical(@steps, before.steps)
    and @laps == before.laps
    and @released == before.released
    and @last == (if before.is_finished() { before.last } else { none })
    and (before.is_finished() or @dropped_at == 0)
    and @keeps_waits_of(before, distance)
    and (every index in 0..@steps.size {
      @has_skipped(index)
        == if @lap == target.lap {
          before.loses(target, @lap, index)
        } else {
          @lap == before.lap and before.has_skipped(index)
        }
    })
    and every lap: Size {
      every index in 0..@steps.size {
        @has_settled(lap, index)
          == (before.has_settled(lap, index) or before.loses(target, lap, index))
      }
    }
}

// Whether a drop settles an event, if it isn't settled yet.
pub spec fn Session.drops(self, lap: Int, index: Int) -> Bool {
  lap == @lap and hangs_on(@steps.value, @responses.size, index)
}

// Whether this session is what a drop at a position leaves of `before`.
pub spec fn Session.follows_drop(self, before: Session, reached: Int) -> Bool {
  identical(@steps, before.steps)
    and @laps == before.laps
    and @released == before.released
    and @skipped > before.skipped
    and @last is none
    and @dropped_at == reached
    and @keeps_waits_of(before, 0)
    and (every index in 0..@steps.size {
      @has_skipped(index)
        == (@lap == before.lap and (before.has_skipped(index) or before.drops(@lap, index)))
    })
    and every lap: Size {
      every index in 0..@steps.size {
        @has_settled(lap, index) == (before.has_settled(lap, index) or before.drops(lap, index))
      }
    }
}

// Whether it has just the responses that `before` had in this lap, each as long ago as it was
// before the replay jumped a distance.
pub spec fn Session.keeps_waits_of(self, before: Session, distance: Int) -> Bool {
  every index, response in @responses {
    if @lap == before.lap and before.responses.get(index) is some(some(was)) {
      response is some(moved) and moved == was + distance
    } else {
      response is none
    }
  }
}

pub spec fn Session.has_responses_by(self, position: Int) -> Bool {
  every response in @responses {
    if response is some(reached) { reached <= position }
  }
}

pub spec fn Session.has_skipped(self, index: Int) -> Bool { @skips.get(index) == true }

spec fn Session.lacks_response(self) -> Bool {
  @steps.get(@responses.size) is some(step)
    and step.dependency is some(on)
    and not (@responses.get(on.request) is some(some(_)))
}

// Whether the next event may go at a position: the original plan has reached it, and if it waits
// for a response, then that came at least its think time ago.
pub spec fn Session.allows(self, position: Position) -> Bool {
  step = @steps.get(@responses.size) else return false
  on = step.dependency else return @laps.position(@lap, step.offset) <= position
  @laps.position(@lap, step.offset) <= position
    and @responses.get(on.request) is some(some(response))
    and response + on.think.micros() * 1_000_000 <= position
}

// Whether this session is exactly one release on from `before`, and has no response to that event.
// Any other event that it has got past was already skipped.
pub spec fn Session.follows_release(self, before: Session) -> Bool {
  identical(@steps, before.steps)
    and @laps == before.laps
    and @released == before.released + 1
    and @skipped == before.skipped
    and if @lap == before.lap {
      @skips == before.skips
        and @responses.size > before.responses.size
        and every index, response in @responses {
          if index < before.responses.size {
            response == before.responses[index]
          } else {
            response is none and (index == before.responses.size or before.has_skipped(index))
          }
        }
    } else {
      @lap == before.lap + 1
        and @responses.size == 0
        and @skips.size == 0
        and every index in before.responses.size + 1..@steps.size { before.has_skipped(index) }
    }
}

// Where the original plan has the event before the next one, if there is one.
spec fn Session.previous_place(self) -> Position? {
  if @responses.size > 0 {
    return @laps.position(@lap, (try @steps.get(@responses.size - 1)).offset)
  }

  if @lap == 0 { none } else { @laps.position(@lap - 1, (try @steps.last()).offset) }
}

// Whether a position is far enough from the last event's turn: `lap_gap` at the start of a lap, and
// the plan's own distance for an event that isn't marked. After a drop, it just can't be before
// that.
spec fn Session.leaves_room(self, position: Int) -> Bool {
  last = @last else return @dropped_at <= position
  step = @steps.get(@responses.size) else return false
  if @responses.size == 0 { return last.due + @laps.gap.micros() * 1_000_000 <= position }
  room = if step.dependency is none { @laps.position(@lap, step.offset) - last.planned } else { 0 }
  last.due + room <= position
}

// Whether the rules let the next event go at this position, and at none before it.
pub spec fn Session.is_first_chance(self, due: Position) -> Bool {
  every position: Position {
    (@allows(position) and @leaves_room(position)) == (position >= due)
  }
}

// How long after its recorded place the response that the next event waits for came, if it did.
spec fn Session.response_delay(self) -> Int {
  step = @steps.get(@responses.size) else return 0
  on = step.dependency else return 0
  some(some(response)) = @responses.get(on.request) else return 0
  max(0, response - @laps.position(@lap, step.offset - on.think))
}

// Whether a turn has slipped no more than the last one had, than its own response was slow, or than
// a drop came after its place. So without drops, a session whose responses are all on time never
// slips.
pub spec fn Session.explains_slip(self, turn: Turn) -> Bool {
  carried = if @last is some(last) { last.due - last.planned } else { @dropped_at - turn.planned }
  turn.due - turn.planned <= max(carried, @response_delay())
}
