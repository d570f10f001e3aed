// How a player waits for each event, sends it and answers it. live_stops.stet has the lookout and
// the minders, which deal with a send that never gets that far.

part of live

fn send_releases<T: Owned + Copy>(player: port Player<T>, send: concurrent fn(Release<T>)) {
  // With a limit on tasks, slow responses in some sessions would hold up the others.
  tasks.workers(
    max_tasks: tasks.unlimited,
    () => wait_for_event(player),
    id => mind_send(player, id, send),
  )
}

fn wait_for_event<T: Owned + Copy>(player: port Player<T>) -> tasks.Next<EventId> {
  // The last task found no room, or has yet to begin, and offering its event again would only spin.
  if player.has_open_offer() { nap(player.changes(), 1ms) }

  while tasks.may_wait() {
    if not wait_for_lookout(player) { continue }
    if player.is_ending() { break }
    if player.offer() is some(id) { return :ok(id) }

    // A stop from outside leaves the clock where it was last noted.
    player.update_clock()
    timeout = match player.status() {
      :due(time) => time - Clock.monotonic()
      :waiting | :paused => forever
      :finished => if player.is_sending() { forever } else { break }
    }

    nap(player.changes(), timeout)
  }

  player.wind_down()
  :done
}

// Waits for a change, or for part of `timeout`. Only a sleep of under 1ms is precise, and what a
// longer one overshot would add up as slip. So a long wait is taken half at a time.
fn nap(changes: tasks.Notify, timeout: Duration) {
  _ = tasks.cancel_on_wake(
    changes,
    () => tasks.sleep(if timeout < 1ms { timeout } else { timeout / 2 }),
  )
}

fn send_event<T: Owned + Copy>(
  player: port Player<T>,
  sending: Sending,
  send: concurrent fn(Release<T>),
) {
  // Another send may have panicked while this task was starting.
  if not wait_for_lookout(player) { return }

  id = sending.id
  payload = player.payload(id)
  lookout = player.lookout()
  alarm = lookout.set_alarm(id)
  player.prepare_send(id)
  if player.begin_send(sending) is some(lateness) { send(Release { id, payload, lateness }) }

  return_alarm = lookout.set_return_alarm()
  player.end_send(tasks.current_unit())
  return_alarm.cancel()
  alarm.cancel()
}

// Returns the event that's to go now, if any. Starting its task or copying its payload can fail for
// lack of memory, so it isn't released until `begin_send`.
internal fn Player.offer(edit self) -> EventId? uses Clock, tasks {
  id = try @replay.peek(@now())
  if edit @run is some(run) { run.has_open_offer = true }
  id
}

internal fn Player.has_open_offer(self) -> Bool { @run is some(run) and run.has_open_offer }

internal fn Player.payload(self, id: EventId) -> T { @replay.payload(id) }

// Takes all the memory that `begin_send` will need in this task. If that call took the last of it,
// the send would be stopped at its first step.
internal fn Player.prepare_send(edit self, id: EventId) uses tasks {
  @in_flight[tasks.current_unit()] = none
  @replay.reserve_release(id.session)
}

// Releases an event, unless it's no longer the one to go. The task that calls this has to send it
// at once.
internal fn Player.begin_send(edit self, sending: Sending) -> Lateness? uses Clock, tasks {
  now = @now()
  if @replay.peek(now) != sending.id { return none }
  (_, lateness) = @replay.release_due(now) else panic("an event that's due is released")
  @in_flight[tasks.current_unit()] = sending
  if edit @run is some(run) { run.has_open_offer = false }
  lateness
}

// Answers a task's send, if that began.
internal fn Player.end_send(edit self, task: tasks.UnitId) uses Clock, tasks {
  begun = @in_flight.swap_remove(task) else panic("each send is answered once")
  if begun is some(sending) {
    @replay.respond(sending.id, @now()) catch _ { panic("play answers only what it was given") }
  }

  @changes.wake_all()
}

internal fn Player.is_sending(self) -> Bool { not @in_flight.is_empty() }
