// One task's turn, which runs its script's ops.

part of turns

// Runs a task until it waits, ends, or reaches the end of a pass that it can't go straight on from.
fn Kernel.take_turn(
  edit self,
  story: Story<Action, Condition, Question>,
  place: Size,
  index: Size,
  ask: fn([Event<Action>], Actor, Query<Condition, Question>) -> Size,
) {
  proved require @is_sound(story), @is_in_frame, place < @cast_size

  // A task that's asleep, is waiting for listeners or has been stopped gets no turn.
  proved require @is_due(place, index)
  claim @is_sound(story) and @members.size == old @members.size
  claim @only_stops(old self, story, place, index)

  // A turn stops at the first wait that it meets, or the first end of a loop that doesn't run at
  // once. A script only ends at its last block or at one that stops it.
  spec start = (old @members)[place].tasks[index].at
  spec script = story.roles[(old @members)[place].actor.character.index].routines[index]
  spec most_passes = old @pass_limits.any_loop
  claim any last in 0..=script.ops.size {
    script.can_reach(start, last, most_passes)
      and script.can_end_turn(last, @members[place].tasks[index].state)
  }

  // A task that was in an activity only goes on by finishing it.
  claim if (old @members)[place].tasks[index].has_activity_under_way() {
    Kernel.end_activity(_, _, place, index, :finished) returned _
  }

  // A script that waits for listeners waits for a delivery that hasn't been made yet.
  claim if @state_of(place, index) is some(:awaiting(message, delivery)) {
    delivery == @channels[message.index].delivered + 1
  }

  // Once the turn has had its share, the end of any pass is its last step.
  spec had = old @events.size + old @passes_in_round
  spec share = (old @pass_limits).share_after(had)
  claim every Kernel.count_pass(_, _) returned steps {
    steps - had < share
      or (@events.size + @passes_in_round == steps
        and @state_of(place, index) is some(:ready | :out_of_time))
  }

  // So it can't flood the frame, whatever its loops are. Only a stop block makes several events.
  claim script.has_stop_block()
    or @events.size - old @events.size <= max(share, 1) + script.ops.size

  var turn = Turn { steps_before: @steps() }
  if @members[place].tasks[index].state is :finishing {
    @end_activity(story, place, index, :finished)
  }

  actor = @members[place].actor
  routine = story.routines(actor)[index]
  var at = @members[place].tasks[index].at
  while at < routine.ops.size {
    decreases (most_passes - turn.passes, routine.ops.size - at)
    invariant @is_sound(story) and @only_stops(old self, story, place, index)
    invariant @members[place].tasks[index].is_running() and at <= routine.ops.size
    invariant not @members[place].tasks[index].has_activity_under_way() and not @is_gone(actor)
    invariant @members[place].tasks[index].state is not :queued(_, _)
      or (@is_due(place, index) and @members[place].tasks[index].at == at)
    invariant every to in 0..=routine.ops.size {
      if routine.can_reach(at, to, most_passes - turn.passes) {
        routine.can_reach(start, to, most_passes)
      }
    }

    invariant routine.can_reach(start, at, most_passes)
    invariant turn.steps_before == had and 0 <= turn.passes <= most_passes
    invariant every Kernel.count_pass(_, _) returned steps { steps - had < share }
    invariant @passes_in_round >= old @passes_in_round
    invariant script.has_stop_block() or @events.size - old @events.size <= max(share, 1) + at

    match routine.ops[at] {
      :act(action) => @act(story, actor, action)
      :wait(frames) => return @pause(story, place, index, wake_in(frames), at + 1)
      :wait_asked(question) => {
        frames = ask(@events, actor, :how_many(question))
        return @pause(story, place, index, wake_in(frames), at + 1)
      }
      :activity(_) => return @reach_activity(story, place, index, at, ask)
      :begin_repeat(times, repeat) => {
        @set_counter(story, place, routine.first_counter + repeat.counter, times)
      }
      :begin_repeat_asked(question, repeat) => {
        times = ask(@events, actor, :how_many(question))
        @set_counter(story, place, routine.first_counter + repeat.counter, times)
        if times == 0 { at += repeat.body_size + 1 }
      }
      :end_repeat(repeat, pace) => {
        counter = routine.first_counter + repeat.counter
        passes_left = @members[place].counters[counter]
        if passes_left > 1 { @set_counter(story, place, counter, passes_left - 1) }
        at = if passes_left > 1 { at - repeat.body_size } else { at + 1 }
        if @end_pass(story, place, index, at, edit turn, :counted, pace) is :turn_ends { return }
        continue
      }
      :begin_forever => {}
      :end_forever(back, pace) | :end_repeat_until(back, pace) => {
        at -= back
        if @end_pass(story, place, index, at, edit turn, :uncounted, pace) is :turn_ends { return }
        continue
      }
      :skip(count) => at += count
      :skip_if(condition, count) => if ask(@events, actor, :whether(condition)) != 0 { at += count }
      :skip_unless(condition, count) => if ask(@events, actor, :whether(condition)) == 0 {
        at += count
      }
      :wait_until(condition) => {
        if ask(@events, actor, :whether(condition)) == 0 {
          return @pause(story, place, index, :watching, at)
        }
      }
      :broadcast(message) => _ = @send(story, message, Instance { actor, index })
      :broadcast_and_wait(message) => {
        delivery = @send(story, message, Instance { actor, index })
        return @pause(story, place, index, :awaiting(message, delivery), at + 1)
      }
      :clone_myself => @make_clone(story, actor)
      :clone_of(character) => @make_clone(story, character.original())
      :delete_this_clone => if actor.is_clone() { return @delete_clone(story, place) }
      :stop_this_script => return @end_task(story, place, index, :stopped)
      :stop_other_scripts => @stop_others(story, place, index)
      :stop_all => return @stop_all(story)
    }

    at += 1
  }

  @end_task(story, place, index, :finished)
}

inline fn Kernel.act(
  edit self,
  story: Story<Action, Condition, Question>,
  actor: Actor,
  take action: Action,
) {
  proved require @is_sound(story), @is_in_frame, not @is_gone(actor)
  claim @is_sound(story)

  @events.push(:acted(actor, action))
}

inline fn Kernel.set_counter(
  edit self,
  story: Story<Action, Condition, Question>,
  place: Size,
  counter: Int,
  passes: Size,
) {
  proved require @is_sound(story), place < @cast_size, 0 <= counter < @members[place].counters.size
  claim @is_sound(story)

  @members[place].counters[counter] = passes
}

inline fn Kernel.pause(
  edit self,
  story: Story<Action, Condition, Question>,
  place: Size,
  index: Size,
  state: State,
  at: Size,
) {
  proved require @is_sound(story), @is_between_blocks(place, index)
  proved require state is :ready | :out_of_time | :watching | :sleeping(_) | :awaiting(_, _)
  proved require Task { state, at }.can_be_in(story.routines(@members[place].actor)[index])
  proved require state is not :awaiting(message, delivery) or @has_sent(message, delivery)
  claim @is_sound(story)

  edit task = @members[place].tasks[index]
  task.state = state
  task.at = at
}
