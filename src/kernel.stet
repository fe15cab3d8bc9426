// The scheduler. Its methods are passed the story, so that they can read a script's code while they
// change the tasks.

part of turns

type Kernel<Action: Owned + Copy, Condition: Owned + Copy, Question: Owned + Copy> {
  // The first `cast_size` members are on stage, in the order of their turns. The rest are the pool.
  members: List<Member>,
  cast_size: Size,
  pass_limits: PassLimits,
  passes_in_round: Size = 0,
  // These two include those of the stages that this one follows, which are `inherited`.
  clones_made: Int,
  activities_begun: Int,
  inherited: ProofOnly<LastNumbers>,
  // The activities' numbers are kept out of the tasks, since larger tasks would slow every story.
  under_way: Map<Instance, Int> = Map(),
  open_activities: Map<Int, Instance> = Map(),  // These are waiting for `mark_done`, by number.
  epoch: Int = 0,  // This goes up when a round begins, and at each `stop_all`.
  has_deletions: Bool = false,  // Some member on stage is marked as deleted.
  channels: List<Channel>,  // There's one for each message.
  queues: List<Queue>,  // There's one for each line.
  events: List<Event<Action>> = [],
  // Each activity that `events` says was cut short is here, with the index of its script.
  cut_scripts: Map<Int, Size> = Map(),
  // These are the earlier frames' events.
  reported: ProofOnly<List<Event<Action>>> = proof_only([]),
}

// The highest numbers that have been given out, or 0 if none has.
type LastNumbers { clone: Int = 0, activity: Int = 0 }

// An actor has exactly one task for each of its scripts, at the script's index, so there's nowhere
// to keep a second running instance. A member from the pool has enough for any character, and the
// tasks that it doesn't need never run.
type Member { actor: Actor, is_deleted: Bool = false, tasks: List<Task>, counters: List<Size> }

type Task {
  state: State = :not_started,
  at: Size = 0,       // This is the position of the next op.
  restarts: Int = 0,  // These are the times in a row that its message has sent it back to the top.
  // It wasn't running when its message started it.
  had_ended: ProofOnly<Bool> = proof_only(false),
}

// One actor's instance of one script.
type Instance { actor: Actor, index: Size }

type State =
  | not_started
  | finished
  | stopped
  // `stop_other_scripts` stopped it in this epoch. Until the next one, its message restarts it.
  | interrupted(Int)
  | starting  // It's ready, and hasn't had a turn yet.
  | ready
  | out_of_time             // It's ready, but a pass limit or its share ended its last turn.
  | watching                // It's at a `wait_until`, and the last answer was no.
  | sleeping(Size)          // It sits out this many more rounds, which is at least 1.
  | awaiting(Message, Int)  // It goes on when this delivery of the message is done.
  | queued(Line, Int)       // It waits in the line with this ticket.
  // These three are in an activity.
  | timed(Size)             // It sits out this many more rounds, which is at least 1.
  | held_open               // The program hasn't marked it as done.
  | finishing               // It's ready, and its next turn opens by finishing the activity.

// All the broadcasts of a message in one round make a single delivery, and deliveries are numbered
// from 1. Each one restarts all the listeners, so once none is running, all of them are done.
type Channel {
  is_sent: Bool = false,  // A delivery is due when this round ends.
  delivered: Int = 0,
  done: Int = 0,
  running_listeners: Int = 0,
  last_sender: Instance? = none,  // This is none if it came from outside the story.
}

fn Task.is_running(self) -> Bool {
  @state is not (:not_started | :finished | :stopped | :interrupted(_))
}

// The task's next turn is this many rounds after the current one, and at least 1.
fn wake_in(rounds: Size) -> State {
  if rounds > 1 { :sleeping(rounds - 1) } else { :ready }
}

fn one_more(count: Int) -> Int { count.checked_add(1) else out_of_numbers() }

fn Member.new(index: u32, task_count: Size, counter_count: Size) -> Member {
  Member {
    actor: Character { index }.original(),
    tasks: List.filled(task_count, Task {}),
    counters: List.filled(counter_count, Size(0)),
  }
}

fn Kernel.new(
  story: Story<Action, Condition, Question>,
  max_clones: Size,
  pass_limits: PassLimits,
  inherited: LastNumbers,
) -> Kernel<Action, Condition, Question> {
  proved require inherited.clone >= 0, inherited.activity >= 0
  claim result.is_sound(story) and result.is_settled()
  claim result.members.size == story.roles.size + max_clones

  var members = List<Member>(), most_tasks: Size = 0, most_counters: Size = 0
  for index, role in story.roles {
    members.push(Member(u32(index), role.routines.size, role.counter_count))
    most_tasks = max(most_tasks, role.routines.size)
    most_counters = max(most_counters, role.counter_count)
  }

  // A member of the pool gets its real actor when it's used.
  for _ in 0..max_clones { members.push(Member(0, most_tasks, most_counters)) }

  channels = List.filled(story.message_names.size, Channel {})
  queues = List.filled(story.line_names.size, Queue {})
  Kernel {
    members,
    cast_size: story.roles.size,
    pass_limits,
    clones_made: inherited.clone,
    activities_begun: inherited.activity,
    inherited: proof_only(inherited),
    channels,
    queues,
  }
}

fn Kernel.last_numbers(self) -> LastNumbers {
  LastNumbers { clone: @clones_made, activity: @activities_begun }
}

fn Kernel.cast(self) -> [Member] {
  proved require @cast_size <= @members.size

  @members[..@cast_size]
}

// Between rounds the cast is sorted, so this is a binary search.
fn Kernel.place_of(self, actor: Actor) -> Size? {
  proved require @cast_size <= @members.size

  wanted = (actor.clone_number, actor.character.index)
  place = @cast()
    .partition_point(other => (other.actor.clone_number, other.actor.character.index) < wanted)

  member = try @cast().get(place)
  if member.actor == actor { place } else { none }
}

fn Kernel.is_running(self) -> Bool {
  proved require @cast_size <= @members.size

  not @events.is_empty() or @cast().any(member => member.tasks.any(task => task.is_running()))
}

fn Kernel.take_events(edit self) -> List<Event<Action>> {
  @reported = proof_only(@reported + @events)
  events = replace(edit @events, [])
  if not @cut_scripts.is_empty() { @cut_scripts.clear() }
  @events.reserve(events.size)  // The next frame is likely to be as busy as this one.
  events
}

fn Kernel.start(edit self, story: Story<Action, Condition, Question>) {
  proved require @is_sound(story), every member in @members { member.is_idle() }
  claim @is_sound(story) and @members.size == old @members.size
  claim every place in 0..story.roles.size { @members[place].is_new(story, :started) }

  for place in 0..story.roles.size {
    original = @members[place].actor
    @members[place].become(story, original, :started)
  }
}

fn Kernel.stop_all(edit self, story: Story<Action, Condition, Question>) {
  proved require @is_sound(story)
  claim @is_sound(story) and @only_stops_in(old self, 0, @cast_size, :stopped)
  claim if (old self).has_only_endings() { @has_only_endings() }
  claim every member in @members { member.is_idle() }
  claim every place in story.roles.size..@cast_size { @members[place].is_deleted }
  claim every channel in @channels { not channel.is_sent }

  for place in 0..story.roles.size {
    invariant every earlier in 0..place { @members[earlier].is_idle() }

    @stop_member(story, place)
  }

  for place in story.roles.size..@cast_size {
    invariant every earlier in 0..place { @members[earlier].is_idle() }

    @delete_clone(story, place)
  }

  for edit channel in @channels { channel.is_sent = false }
  @epoch = one_more(@epoch)
}

fn Kernel.stop_others(
  edit self,
  story: Story<Action, Condition, Question>,
  place: Size,
  spared: Size,
) {
  proved require @is_sound(story), place < @cast_size, spared < @members[place].tasks.size
  claim @is_sound(story) and @only_stops_in(old self, place, place + 1, :interrupted(@epoch))
  claim @members[place].tasks[spared] == old @members[place].tasks[spared]

  for index in 0..@members[place].tasks.size {
    if index != spared { @end_task(story, place, index, :interrupted(@epoch)) }
  }
}

fn Kernel.stop_member(edit self, story: Story<Action, Condition, Question>, place: Size) {
  proved require @is_sound(story), place < @cast_size
  claim @is_sound(story) and @only_stops_in(old self, place, place + 1, :stopped)
  claim if (old self).has_only_endings() { @has_only_endings() }
  claim @members[place].is_idle()

  for index in 0..@members[place].tasks.size { @end_task(story, place, index, :stopped) }
}

fn Kernel.make_clone(edit self, story: Story<Action, Condition, Question>, parent: Actor) {
  proved require @is_sound(story), story.has_character(parent.character), not @is_gone(parent)
  claim @is_sound(story) and @only_stops_in(old self, 0, 0, :stopped)

  // A clone is only refused if the pool is used up.
  claim @cast_size == min(old @cast_size + 1, @members.size)

  if @cast_size == @members.size { return @events.push(:clone_refused(parent)) }

  @clones_made = one_more(@clones_made)
  clone = Actor { character: parent.character, clone_number: @clones_made }
  @members[@cast_size].become(story, clone, :cloned)
  @events.push(:cloned(parent, clone))
  @cast_size += 1
}

// Starts the actor's scripts that have this trigger, and forgets whatever the member did before.
fn Member.become<Action: Owned + Copy, Condition: Owned + Copy, Question: Owned + Copy>(
  edit self,
  story: Story<Action, Condition, Question>,
  actor: Actor,
  trigger: Trigger,
) {
  proved require @is_idle(), story.has_character(actor.character), trigger is :started | :cloned
  proved require story.roles[actor.character.index].routines.size <= @tasks.size
  claim @actor == actor and not @is_deleted and @is_new(story, trigger)
  claim @tasks.size == old @tasks.size and @counters.size == old @counters.size
  claim every index, task in @tasks {
    if task.is_running() {
      story.has_instance(actor, index) and task.state is :starting and task.at == 0
    }
  }

  claim every message in 0..story.message_names.size {
    @listener_count(story, message) == 0 and (old self).listener_count(story, message) == 0
  }

  @actor = actor
  @is_deleted = false
  for index, routine in story.routines(actor) {
    @tasks[index] = if routine.trigger == trigger { Task { state: :starting } } else { Task {} }
  }
}

// The clone keeps its place until the round ends, so that nobody moves while the round goes by.
fn Kernel.delete_clone(edit self, story: Story<Action, Condition, Question>, place: Size) {
  proved require @is_sound(story), story.roles.size <= place < @cast_size
  claim @is_sound(story) and @only_stops_in(old self, place, place + 1, :stopped)
  claim if (old self).has_only_endings() { @has_only_endings() }

  if @members[place].is_deleted { return }
  @stop_member(story, place)
  @members[place].is_deleted = true
  @has_deletions = true
  @events.push(:deleted(@members[place].actor))
}

// Moves the deleted clones back to the pool, and keeps the others in order.
fn Kernel.recycle_clones(edit self, story: Story<Action, Condition, Question>) {
  proved require @is_sound(story)
  claim @is_sound(story) and @members.size == old @members.size
  claim identical(@members[..@cast_size], (old self).survivors())

  var kept: Size = 0
  for place in 0..@cast_size {
    invariant identical(
      @members[..kept],
      (old @members)[..place].filter(member => not member.is_deleted),
    )
    invariant every later in place..@members.size {
      identical(@members[later], (old @members)[later])
    }

    invariant @is_sound(story) and min(place, story.roles.size) <= kept <= place
    invariant every earlier in 0..place { @members[earlier].is_deleted == (earlier >= kept) }

    if @members[place].is_deleted { continue }
    if kept < place { @members.swap(kept, place) }
    kept += 1
  }

  @cast_size = kept
  @has_deletions = false
}

// Does nothing to a task that isn't running.
fn Kernel.end_task(
  edit self,
  story: Story<Action, Condition, Question>,
  place: Size,
  index: Size,
  ending: State,
) {
  proved require @is_sound(story), place < @cast_size, index < @members[place].tasks.size
  proved require ending is :finished | :stopped | :interrupted(_)
  claim @is_sound(story) and @members.size == old @members.size
  claim if (old self).has_only_endings() { @has_only_endings() }

  if not @members[place].tasks[index].is_running() { return }
  if @members[place].tasks[index].is_at_activity() { @cut_short(story, place, index) }
  actor = @members[place].actor
  spec so_far = self
  @members[place].tasks[index].state = ending
  prove every message in 0..@channels.size {
    @members[place].listener_count(story, message)
      == so_far.members[place].listener_count(story, message)
        - Int(story.hears(actor, index, message))
  }

  prove every message in 0..@channels.size {
    @listener_count(story, message)
      == so_far.listener_count(story, message) - Int(story.hears(actor, index, message))
  }

  if story.routines(actor)[index].trigger is :heard(message) {
    @channels[message.index].running_listeners -= 1
  }
}

// Returns the number of the delivery that will carry the broadcast.
fn Kernel.send(
  edit self,
  story: Story<Action, Condition, Question>,
  message: Message,
  sender: Instance?,
) -> Int {
  proved require @is_sound(story), story.has_message(message)
  proved require sender is not some(from) or story.has_instance(from.actor, from.index)
  claim @is_sound(story)

  edit channel = @channels[message.index]
  channel.is_sent = true
  channel.last_sender = sender
  one_more(channel.delivered)
}

// Does what has to wait until no round is under way.
fn Kernel.settle(edit self, story: Story<Action, Condition, Question>) {
  proved require @is_sound(story)
  claim @is_sound(story) and @members.size == old @members.size
  claim if (old self).has_only_endings() { @has_only_endings() }
  claim @is_settled()

  // Deleted clones leave, the listeners of each message that was sent start over, and that's all
  // that happens to any task.
  claim @cast_size == (old self).survivors().size
  claim every place, member in (old self).survivors() {
    @members[place].has_heard(member, old self, story)
  }

  // The earlier deliveries are done if no listener was running. The new one is too if there's no
  // listener at all.
  claim @channels.size == old @channels.size
  claim every message, before in old @channels {
    after = @channels[message]
    after.delivered == before.delivered + Int(before.is_sent)
      and after.done
        == if (old self).has_running_listener(story, message) {
          before.done
        } else if @has_running_listener(story, message) {
          before.delivered
        } else {
          after.delivered
        }
  }

  claim @releases_nobody_early(old self, story) and @holds_nobody_up_for_nothing(story)

  proof count_tells_if_any_runs(self, story)
  if @has_deletions { @recycle_clones(story) }

  // This comes before the deliveries, or a loop that broadcasts in every round would hide from a
  // waiting script that its listeners had finished.
  @note_done_deliveries(story)
  proof count_tells_if_any_runs(self, story)
  if @channels.any(channel => channel.is_sent) {
    @restart_listeners(story)
    @number_deliveries(story)
    proof count_tells_if_any_runs(self, story)
  }

  // This comes after the deliveries, since a restart can free a line or take a script out of one.
  for edit queue in @queues { queue.call_first() }
}

fn Kernel.note_done_deliveries(edit self, story: Story<Action, Condition, Question>) {
  proved require @is_sound(story)
  claim @is_sound(story) and @channels.size == old @channels.size
  claim every message, before in old @channels {
    done = if before.running_listeners == 0 { before.delivered } else { before.done }
    @channels[message] == Channel { ..before, done }
  }

  for edit channel in @channels { channel.note_if_done() }
}

fn Kernel.number_deliveries(edit self, story: Story<Action, Condition, Question>) {
  proved require @is_sound(story)
  claim @is_sound(story) and @channels.size == old @channels.size
  claim every message, before in old @channels {
    after = @channels[message]
    not after.is_sent
      and after.running_listeners == before.running_listeners
      and after.delivered == before.delivered + Int(before.is_sent)
      and after.done
        == if before.is_sent and before.running_listeners == 0 {
          after.delivered
        } else {
          before.done
        }
  }

  for edit channel in @channels {
    if not channel.is_sent { continue }
    channel.is_sent = false
    channel.delivered = one_more(channel.delivered)
    channel.note_if_done()  // There may be no listeners.
  }
}

fn Channel.note_if_done(edit self) {
  if @running_listeners == 0 { @done = @delivered }
}

fn Kernel.restart_listeners(edit self, story: Story<Action, Condition, Question>) {
  proved require @is_sound(story), not @has_deletions
  claim @is_sound(story) and @members.size == old @members.size
  claim if (old self).has_only_endings() { @has_only_endings() }
  claim @keeps_deliveries(old self)
  claim every place in 0..@cast_size {
    @members[place].has_heard((old @members)[place], old self, story)
  }

  for place in 0..@cast_size {
    for index, routine in story.routines(@members[place].actor) {
      invariant @is_sound(story) and @has_called_up_to(old self, story, (place, index))

      if routine.trigger is :heard(message) and @channels[message.index].is_sent {
        @restart_listener(story, place, index, message)
      }
    }
  }
}

fn Kernel.restart_listener(
  edit self,
  story: Story<Action, Condition, Question>,
  place: Size,
  index: Size,
  message: Message,
) {
  proved require @is_sound(story), not @has_deletions, place < @cast_size
  proved require story.hears(@members[place].actor, index, message.index)
  claim @is_sound(story) and @members.size == old @members.size
  claim if (old self).has_only_endings() { @has_only_endings() }

  edit task = @members[place].tasks[index]
  if not task.is_running() {
    restarts = if task.state == :interrupted(@epoch) { one_more(task.restarts) } else { 0 }
    task = Task { state: :starting, restarts, had_ended: proof_only(true) }
    edit channel = @channels[message.index]
    channel.running_listeners = one_more(channel.running_listeners)
  } else if task.state is not :starting {
    restarts = one_more(task.restarts)
    if task.is_at_activity() { @cut_short(story, place, index) }
    @members[place].tasks[index] = Task { state: :starting, restarts }
  }
}

// `ask` is given the frame's events so far.
fn Kernel.play_round(
  edit self,
  story: Story<Action, Condition, Question>,
  ask: fn([Event<Action>], Actor, Query<Condition, Question>) -> Size,
) {
  proved require @is_sound(story), @has_only_endings()
  claim @is_sound(story) and @members.size == old @members.size
  claim @is_settled()
  claim @releases_nobody_early(old self, story) and @holds_nobody_up_for_nothing(story)
  claim terminates
  claim Kernel.give_turns.calls.size == 1
  claim never uses Kernel.take_turn except [Kernel.give_turns]
  claim never uses Kernel.begin_activity except [Kernel.reach_activity]

  if not @cut_scripts.is_empty() { @sort_cuts() }
  @epoch = one_more(@epoch)
  @passes_in_round = 0
  @give_turns(story, ask)
  @settle(story)
}

fn Kernel.give_turns(
  edit self,
  story: Story<Action, Condition, Question>,
  ask: fn([Event<Action>], Actor, Query<Condition, Question>) -> Size,
) {
  proved require @is_sound(story)
  claim @is_sound(story) and @members.size == old @members.size

  // Turns go strictly forward through the cast, so no task gets two.
  claim before Kernel.take_turn(_, _, place, index) {
    every Kernel.take_turn(_, _, earlier_place, earlier_index) returned _ {
      (earlier_place, earlier_index) < (place, index)
    }
  }

  // Whatever the others do with their turns, a task that's due gets its own, unless a stop block
  // stops it.
  claim @has_skipped_nobody(old self, story, (old @cast_size, 0))

  // Any other task sits the round out, with the same exception.
  claim @has_disturbed_nobody(old self, story, (old @cast_size, 0))

  // So loops and waits alone never cost anyone a turn.
  claim story.has_stop_block() or every place in 0..old @cast_size {
    every index in 0..(old @members)[place].tasks.size {
      if (old self).is_due(place, index) { has_had_turn(place, index) }
    }
  }

  // New clones wait for the next round, or each could make another and the round would never end.
  cast_size = @cast_size
  for place in 0..cast_size {
    // Nobody at this place or after it has had a turn yet.
    invariant every Kernel.take_turn(_, _, earlier_place, _) returned _ { earlier_place < place }
    invariant @has_disturbed_nobody(old self, story, (place, 0))

    // Everyone before this place has had the turns that they were due.
    invariant @has_skipped_nobody(old self, story, (place, 0))

    for index in 0..story.routines(@members[place].actor).size {
      invariant every Kernel.take_turn(_, _, earlier_place, earlier_index) returned _ {
        (earlier_place, earlier_index) < (place, index)
      }

      invariant @is_sound(story)
      invariant @has_disturbed_nobody(old self, story, (place, index))
      invariant @has_skipped_nobody(old self, story, (place, index))

      match @members[place].tasks[index].state {
        :not_started | :finished | :stopped | :interrupted(_) | :held_open => continue
        :sleeping(_) | :timed(_) => {
          @count_down(story, place, index)
          continue
        }
        :awaiting(message, delivery) => if @channels[message.index].done < delivery { continue }
        :queued(line, ticket) => if @queues[line.index].called != ticket { continue }
        :starting | :ready | :out_of_time | :watching | :finishing => {}
      }

      // Whoever this turn stops is stopped by a block that was in reach when the round began, and
      // whoever was already stopped stays so.
      spec so_far = self
      prove (old self).is_due(place, index)
      prove every victim in 0..cast_size {
        if @can_stop(story, place, index, victim) {
          (old self).can_stop(story, place, index, victim)
        }
      }

      @take_turn(story, place, index, ask)
      prove every p in 0..cast_size {
        every i, other in @members[p].tasks {
          (p == place and i == index)
            or other == so_far.members[p].tasks[i]
            or @was_stopped_by_block(old self, story, p, i)
        }
      }

      prove every p in 0..cast_size {
        every i in 0..@members[p].tasks.size {
          if so_far.was_stopped_by_block(old self, story, p, i) {
            @was_stopped_by_block(old self, story, p, i)
          }
        }
      }
    }
  }
}

inline fn Kernel.count_down(
  edit self,
  story: Story<Action, Condition, Question>,
  place: Size,
  index: Size,
) {
  proved require @is_sound(story), @state_of(place, index) is some(:sleeping(_) | :timed(_))
  claim @is_sound(story) and @only_changes(old self, place, index)
  claim @members[place].tasks[index].has_sat_out((old @members)[place].tasks[index])

  edit task = @members[place].tasks[index]
  if task.state is :sleeping(rounds) {
    task.state = wake_in(rounds)
  } else if task.state is :timed(rounds) {
    task.state = finish_in(rounds)
  }
}

// Runs a task until it waits, ends, or reaches the end of a pass that it can't go straight on from.
fn Kernel.take_turn(
  edit self,
  story: Story<Action, Condition, Question>,
  place: Size,
  index: Size,
  ask: fn([Event<Action>], Actor, Query<Condition, Question>) -> Size,
) {
  proved require @is_sound(story), place < @cast_size

  // A task that's asleep, is waiting for listeners or has been stopped gets no turn.
  proved require @is_due(place, index)
  claim @is_sound(story) and @members.size == old @members.size
  claim @only_stops(old self, story, place, index)

  // A turn stops at the first wait that it meets, or the first end of a loop that doesn't run at
  // once. A script only ends at its last block or at one that stops it.
  spec start = (old @members)[place].tasks[index].at
  spec script = story.roles[(old @members)[place].actor.character.index].routines[index]
  spec most_passes = old @pass_limits.any_loop
  claim any last in 0..=script.ops.size {
    script.can_reach(start, last, most_passes)
      and script.can_end_turn(last, @members[place].tasks[index].state)
  }

  // A task that was in an activity only goes on by finishing it.
  claim if (old @members)[place].tasks[index].is_in_activity() {
    Kernel.end_activity(_, _, place, index, :finished) returned _
  }

  // A script that waits for listeners waits for a delivery that hasn't been made yet.
  claim if @state_of(place, index) is some(:awaiting(message, delivery)) {
    delivery == @channels[message.index].delivered + 1
  }

  // Once the turn has had its share, the end of any pass is its last step.
  spec had = old @events.size + old @passes_in_round
  spec share = (old @pass_limits).share_after(had)
  claim every Kernel.count_pass(_, _) returned steps {
    steps - had < share
      or (@events.size + @passes_in_round == steps
        and @state_of(place, index) is some(:ready | :out_of_time))
  }

  // So it can't flood the frame, whatever its loops are. Only a stop block makes several events.
  claim script.has_stop_block()
    or @events.size - old @events.size <= max(share, 1) + script.ops.size

  steps_before = @steps()
  if @members[place].tasks[index].state is :finishing {
    @end_activity(story, place, index, :finished)
  }

  actor = @members[place].actor
  routine = story.routines(actor)[index]
  var at = @members[place].tasks[index].at, passes = 0
  while at < routine.ops.size {
    decreases (most_passes - passes, routine.ops.size - at)
    invariant @is_sound(story) and @only_stops(old self, story, place, index)
    invariant @members[place].tasks[index].is_running() and at <= routine.ops.size
    invariant not @members[place].tasks[index].is_in_activity()
    invariant @members[place].tasks[index].state is not :queued(_, _)
      or (@is_due(place, index) and @members[place].tasks[index].at == at)
    invariant every to in 0..=routine.ops.size {
      if routine.can_reach(at, to, most_passes - passes) {
        routine.can_reach(start, to, most_passes)
      }
    }

    invariant routine.can_reach(start, at, most_passes)
    invariant every Kernel.count_pass(_, _) returned steps { steps - had < share }
    invariant @passes_in_round >= old @passes_in_round
    invariant script.has_stop_block() or @events.size - old @events.size <= max(share, 1) + at

    match routine.ops[at] {
      :act(action) => @act(story, actor, action)
      :wait(frames) => return @pause(story, place, index, wake_in(frames), at + 1)
      :wait_asked(question) => {
        frames = ask(@events, actor, :how_many(question))
        return @pause(story, place, index, wake_in(frames), at + 1)
      }
      :activity(_) => return @reach_activity(story, place, index, at, ask)
      :begin_repeat(times, repeat) => {
        @set_counter(story, place, routine.first_counter + repeat.counter, times)
      }
      :begin_repeat_asked(question, repeat) => {
        times = ask(@events, actor, :how_many(question))
        @set_counter(story, place, routine.first_counter + repeat.counter, times)
        if times == 0 { at += repeat.body_size + 1 }
      }
      :end_repeat(repeat, pace) => {
        counter = routine.first_counter + repeat.counter
        passes_left = @members[place].counters[counter]
        if passes_left > 1 { @set_counter(story, place, counter, passes_left - 1) }
        at = if passes_left > 1 { at - repeat.body_size } else { at + 1 }
        passes += 1
        steps = @count_pass(story)
        if pace is :pass_by_pass { return @pause(story, place, index, :ready, at) }
        if passes < @pass_limits.any_loop and not @has_had_share(steps_before, steps) { continue }
        return @pause(story, place, index, :out_of_time, at)
      }
      :begin_forever => {}
      :end_forever(back, pace) | :end_repeat_until(back, pace) => {
        at -= back
        passes += 1
        steps = @count_pass(story)
        if pace is :pass_by_pass { return @pause(story, place, index, :ready, at) }
        limit = min(@pass_limits.uncounted, @pass_limits.any_loop)
        if passes < limit and not @has_had_share(steps_before, steps) { continue }
        return @pause(story, place, index, :out_of_time, at)
      }
      :skip(count) => at += count
      :skip_if(condition, count) => if ask(@events, actor, :whether(condition)) != 0 { at += count }
      :skip_unless(condition, count) => if ask(@events, actor, :whether(condition)) == 0 {
        at += count
      }
      :wait_until(condition) => {
        if ask(@events, actor, :whether(condition)) == 0 {
          return @pause(story, place, index, :watching, at)
        }
      }
      :broadcast(message) => _ = @send(story, message, Instance { actor, index })
      :broadcast_and_wait(message) => {
        delivery = @send(story, message, Instance { actor, index })
        return @pause(story, place, index, :awaiting(message, delivery), at + 1)
      }
      :clone_myself => @make_clone(story, actor)
      :clone_of(character) => @make_clone(story, character.original())
      :delete_this_clone => if actor.is_clone() { return @delete_clone(story, place) }
      :stop_this_script => return @end_task(story, place, index, :stopped)
      :stop_other_scripts => @stop_others(story, place, index)
      :stop_all => return @stop_all(story)
    }

    at += 1
  }

  @end_task(story, place, index, :finished)
}

type Steps = Int where 0 <= it <= 2 * Size.largest()

// The frame's steps so far, which are its events and its loops' passes.
fn Kernel.steps(self) -> Steps { @events.size + @passes_in_round }

// A turn began when the frame had had `steps_before`, and the frame has now had `steps`.
fn Kernel.has_had_share(self, steps_before: Steps, steps: Steps) -> Bool {
  left = @pass_limits.allowance - steps_before
  steps - steps_before >= max(left / 2, @pass_limits.least_share)
}

// Returns the frame's steps, including this pass.
inline fn Kernel.count_pass(edit self, story: Story<Action, Condition, Question>) -> Steps {
  proved require @is_sound(story)
  claim @is_sound(story)
  claim @passes_in_round == old @passes_in_round + 1 and result == @events.size + @passes_in_round

  @passes_in_round = Size.of(@passes_in_round + 1) else out_of_numbers()
  @steps()
}

inline fn Kernel.act(
  edit self,
  story: Story<Action, Condition, Question>,
  actor: Actor,
  take action: Action,
) {
  proved require @is_sound(story), not @is_gone(actor)
  claim @is_sound(story)

  @events.push(:acted(actor, action))
}

inline fn Kernel.set_counter(
  edit self,
  story: Story<Action, Condition, Question>,
  place: Size,
  counter: Int,
  passes: Size,
) {
  proved require @is_sound(story), place < @cast_size, 0 <= counter < @members[place].counters.size
  claim @is_sound(story)

  @members[place].counters[counter] = passes
}

inline fn Kernel.pause(
  edit self,
  story: Story<Action, Condition, Question>,
  place: Size,
  index: Size,
  state: State,
  at: Size,
) {
  proved require @is_sound(story), @is_between_blocks(place, index)
  proved require state is :ready | :out_of_time | :watching | :sleeping(_) | :awaiting(_, _)
  proved require Task { state, at }.can_be_in(story.routines(@members[place].actor)[index])
  proved require state is not :awaiting(message, delivery) or @has_sent(message, delivery)
  claim @is_sound(story)

  edit task = @members[place].tasks[index]
  task.state = state
  task.at = at
}
