// The terms that a plan's claims use, and what follows from those claims. None of it runs.

part of plan

spec fn request_of(wait: Wait, index: Int) -> Int {
  if wait.request is some(named) { named } else { index - 1 }
}

spec fn is_in_order<T: Owned>(events: [Event<T>], index: Int) -> Bool {
  require 0 <= index < events.size

  index == 0 or events[index - 1].at <= events[index].at
}

spec fn has_request<T: Owned>(events: [Event<T>], index: Int) -> Bool {
  require 0 <= index < events.size

  wait = events[index].wait else return true
  0 <= request_of(wait, index) < index
}

spec fn has_time_to_think<T: Owned>(events: [Event<T>], index: Int) -> Bool {
  require 0 <= index < events.size

  wait = events[index].wait else return true
  request = events.get(request_of(wait, index)) else return true
  0s <= wait.think <= events[index].at - request.at
}

spec fn is_sound<T: Owned>(events: [Event<T>], index: Int) -> Bool {
  require 0 <= index < events.size

  is_in_order(events, index) and has_request(events, index) and has_time_to_think(events, index)
}

spec fn is_playable<T: Owned>(events: [Event<T>]) -> Bool {
  every index in 0..events.size { is_sound(events, index) }
}

spec fn lays_out<T: Owned>(steps: [Step], events: [Event<T>], timeline: Timeline) -> Bool {
  steps.size == events.size
    and every index, event in events { steps[index].stands_for(event, index, timeline) }
}

// A session's steps are in order, and they and their think times lie within a lap of this length.
// Each waits only for an earlier one.
pub spec fn fit_in_a_lap(steps: [Step], length: Duration) -> Bool {
  every index, step in steps {
    0s <= step.offset <= length
      and (index == 0 or steps[index - 1].offset <= step.offset)
      and if step.dependency is some(on) { on.request < index and 0s <= on.think <= step.offset }
  }
}

// Whether a step waits for the response to another.
pub spec fn waits_for(steps: [Step], index: Int, request: Int) -> Bool {
  0 <= index < steps.size and steps[index].dependency is some(on) and on.request == request
}

// Whether the links from each step lead to just those that wait for it, in order.
pub spec fn are_linked(steps: [Step]) -> Bool {
  opaque

  every index, step in steps {
    (if step.links.first_waiter is some(first) { waits_for(steps, first, index) })
      and if step.dependency is some(on) {
        on.request < index
          and (steps[on.request].links.first_waiter is some(first) and first <= index)
          and (if step.links.next_waiter is some(next) {
            next > index and waits_for(steps, next, on.request)
          })
          and every other in index + 1..(step.links.next_waiter else steps.size) {
            not waits_for(steps, other, on.request)
          }
      }
  }
}

spec fn is_marked_for<T: Owned>(events: [Event<T>], index: Int, request: Int) -> Bool {
  0 <= index < events.size
    and events[index].wait is some(wait)
    and request_of(wait, index) == request
}

// The same of links that are being made, and so far lead to the events from `from` on.
spec fn links_from<T: Owned>(links: [Links], events: [Event<T>], from: Int) -> Bool {
  links.size == events.size and every index, link in links {
    (if link.first_waiter is some(first) { first >= from and is_marked_for(events, first, index) })
      and if index >= from and events[index].wait is some(wait) {
        request = request_of(wait, index)
        0 <= request < index
          and (links[request].first_waiter is some(first) and first <= index)
          and (if link.next_waiter is some(next) {
            next > index and is_marked_for(events, next, request)
          })
          and every other in index + 1..(link.next_waiter else events.size) {
            not is_marked_for(events, other, request)
          }
      }
  }
}

// A think time is what the timeline keeps between the recorded response and the event.
spec fn Step.stands_for<T: Owned>(self, event: Event<T>, index: Int, timeline: Timeline) -> Bool {
  @at == event.at and @offset == timeline.offset(event.at) and match event.wait {
    none => @dependency is none
    some(wait) => @dependency is some(on)
      and on.request == request_of(wait, index)
      and on.think == @offset - timeline.offset(event.at - wait.think)
  }
}

// Whether the microsecond that begins at `at` belongs in the plan.
spec fn should_play<T: Owned>(sessions: [List<Event<T>>], options: Options, at: Moment) -> Bool {
  (any events in sessions {
    any index in 0..events.size { keeps_alive(events, index, options, at) }
  })
    and any events in sessions {
      any event in events { at < event.at }
    }
}

// Whether `at` is in an event's wait for a response, or in a think time that doesn't count as
// silence, or less than `max_silence` after the response or the event.
spec fn keeps_alive<T: Owned>(
  events: [Event<T>],
  index: Int,
  options: Options,
  at: Moment,
) -> Bool {
  require 0 <= index < events.size

  (event, limit) = (events[index], options.max_silence else end_of_time)
  if at >= event.at { return at - event.at < limit }
  wait = event.wait else return false
  request = events.get(request_of(wait, index)) else return false
  request.at <= at and (not options.shortens_think_times or at - (event.at - wait.think) < limit)
}

// A mark is never dropped, its wait for a response is never cut, and its think time is cut only if
// the options ask for that.
pub proof fn marks_are_kept(
  sessions: List<List<Event<Int>>>,
  options: Options,
  session: Size,
  index: Size,
) {
  require session < sessions.size, index < sessions[session].size

  spec events = sessions[session]
  claim if Plan.new(sessions, options) returns plan and events[index].wait is some(wait) {
    steps = plan.steps[session]
    steps[index].dependency is some(on)
      and on.request == request_of(wait, index)
      and steps[index].offset - on.think - steps[on.request].offset
        == events[index].at - wait.think - events[on.request].at
      and if options.shortens_think_times and options.max_silence is some(limit) {
        min(wait.think, limit) <= on.think <= wait.think
      } else {
        on.think == wait.think
      }
  }

  if Plan.new(sessions, options) returns plan and events[index].wait is some(wait) {
    (request, response, at) =
      (events[request_of(wait, index)].at, events[index].at - wait.think, events[index].at)
    until = if options.shortens_think_times and options.max_silence is some(limit) {
      min(response + limit, at)
    } else {
      at
    }

    distances_follow_what_is_kept(plan.timeline, request, response)
    distances_follow_what_is_kept(plan.timeline, response, until)
    distances_follow_what_is_kept(plan.timeline, until, at)
  }
}

// Between two events with nothing going on in any session, the plan has all of the silence up to
// `max_silence`, and no more.
pub proof fn silences_are_cut_to_the_limit(
  sessions: List<List<Event<Int>>>,
  options: Options,
  from: Moment,
  to: Moment,
) {
  require from <= to
  require any events in sessions {
    any event in events { event.at == from }
  }

  require any events in sessions {
    any event in events { event.at == to }
  }

  require every events in sessions {
    every index, event in events {
      event.at <= from
        or (to <= event.at
          and if event.wait is some(wait) and events.get(request_of(wait, index)) is some(request) {
            to <= request.at
          })
    }
  }

  spec kept = min(to - from, options.max_silence else (to - from))
  claim if Plan.new(sessions, options) returns plan {
    plan.timeline.offset(to) - plan.timeline.offset(from) == kept
  }

  if Plan.new(sessions, options) returns plan {
    distances_follow_what_is_kept(plan.timeline, from, from + kept)
    distances_follow_what_is_kept(plan.timeline, from + kept, to)
  }
}

// A lap runs from the recording's first event to its last.
pub proof fn laps_span_the_recording(
  sessions: List<List<Event<Int>>>,
  options: Options,
  at: Moment,
) {
  claim if Plan.new(sessions, options) returns plan and every events in sessions {
    every event in events { at <= event.at }
  } {
    plan.timeline.offset(at) == 0s
  }

  claim if Plan.new(sessions, options) returns plan and every events in sessions {
    every event in events { event.at <= at }
  } {
    plan.timeline.offset(at) == plan.length()
  }

  if Plan.new(sessions, options) returns plan {
    (first, last) = (at - end_of_time, at + end_of_time)
    offsets_count_what_is_kept(plan.timeline, first)
    offsets_count_what_is_kept(plan.timeline, last)
    if every events in sessions {
      every event in events { at <= event.at }
    } {
      distances_follow_what_is_kept(plan.timeline, first, at)
    }

    if every events in sessions {
      every event in events { event.at <= at }
    } {
      distances_follow_what_is_kept(plan.timeline, at, last)
    }
  }
}
