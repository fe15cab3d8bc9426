// The terms of the claims about who gets a turn, and who may stop whom.

part of turns

spec fn Kernel.state_of(self, place: Int, index: Int) -> State? {
  if 0 <= place < @members.size and 0 <= index < @members[place].tasks.size {
    @members[place].tasks[index].state
  } else {
    none
  }
}

// Whether a task is owed a turn.
spec fn Kernel.is_due(self, place: Int, index: Int) -> Bool {
  match @state_of(place, index) {
    some(:starting | :ready | :out_of_time | :watching | :finishing) => true
    some(:awaiting(message, delivery)) => {
      message.index < @channels.size and @channels[message.index].done >= delivery
    }
    some(:queued(line, ticket)) =>
      line.index < @queues.size and @queues[line.index].called == ticket
    else => false
  }
}

spec fn has_had_turn(place: Int, index: Int) -> Bool {
  any Kernel.take_turn(_, _, turn_place, turn_index) returned _ {
    turn_place == place and turn_index == index
  }
}

// Each task that comes before `next` has had a turn, if it was due one.
spec fn Kernel.has_skipped_nobody(
  self,
  before: Kernel<Action, Condition, Question>,
  story: Story<Action, Condition, Question>,
  next: (Int, Int),
) -> Bool {
  every place, member in before.members {
    every index in 0..member.tasks.size {
      if (place, index) < next and before.is_due(place, index) {
        has_had_turn(place, index) or @was_stopped_by_block(before, story, place, index)
      }
    }
  }
}

// Each task that comes before `next` has sat the round out, unless it was due a turn. The rest are
// as they were.
spec fn Kernel.has_disturbed_nobody(
  self,
  before: Kernel<Action, Condition, Question>,
  story: Story<Action, Condition, Question>,
  next: (Int, Int),
) -> Bool {
  @keeps_cast(before) and every place in 0..min(before.cast_size, @members.size) {
    every index, task in @members[place].tasks {
      earlier = before.members[place].tasks[index]
      @was_stopped_by_block(before, story, place, index)
        or if (place, index) >= next {
          task == earlier
        } else {
          before.is_due(place, index) or task.has_sat_out(earlier)
        }
    }
  }
}

spec fn Task.has_sat_out(self, before: Task) -> Bool {
  @at == before.at and @restarts == before.restarts and match before.state {
    :sleeping(rounds) if rounds > 1 => @state is :sleeping(left) and left == rounds - 1
    :sleeping(_) => @state is :ready
    :timed(rounds) if rounds > 1 => @state is :timed(left) and left == rounds - 1
    :timed(_) => @state is :finishing
    else => @state == before.state
  }
}

// The task is stopped, and one that was due a turn could get to a block that stops it.
spec fn Kernel.was_stopped_by_block(
  self,
  before: Kernel<Action, Condition, Question>,
  story: Story<Action, Condition, Question>,
  place: Int,
  index: Int,
) -> Bool {
  @state_of(place, index) is some(:stopped | :interrupted(_))
    and any stopper, member in before.members {
      any script in 0..member.tasks.size {
        before.is_due(stopper, script) and before.can_stop(story, stopper, script, place)
      }
    }
}

// Whether a task's next turn can get to a block that stops the scripts of the member at `victim`.
spec fn Kernel.can_stop(
  self,
  story: Story<Action, Condition, Question>,
  place: Int,
  index: Int,
  victim: Int,
) -> Bool {
  member = @members.get(place) else return false
  task = member.tasks.get(index) else return false
  role = story.roles.get(member.actor.character.index) else return false
  routine = role.routines.get(index) else return false
  any at, op in routine.ops {
    routine.can_reach(task.at, at, @pass_limits.any_loop) and match op {
      :stop_all => true
      :stop_other_scripts => victim == place
      :delete_this_clone => victim == place and member.actor.clone_number > 0
      else => false
    }
  }
}

spec fn Story.has_stop_block(self) -> Bool {
  any role in @roles {
    any routine in role.routines { routine.has_stop_block() }
  }
}

spec fn Routine.has_stop_block(self) -> Bool {
  any op in @ops { op is :stop_all | :stop_other_scripts | :delete_this_clone }
}

// The share of a turn that begins when the frame has had this many steps.
spec fn PassLimits.share_after(self, steps: Int) -> Int {
  half = (@allowance - steps).floor_div(2)
  if half < @least_share { @least_share } else { half }
}

// Whether one turn can get from one position to another, if the conditions go its way. It only gets
// past the end of a loop that runs at once, and does that at most `passes` times.
spec fn Routine.can_reach(self, from: Int, to: Int, passes: Int) -> Bool {
  decreases (max(passes, 0), @ops.size - from)

  if from == to { return true }
  match @ops.get(from) {
    none | some(:wait(_) | :broadcast_and_wait(_) | :stop_this_script | :stop_all) => false
    some(:wait_asked(_) | :activity(_)) => false
    some(:end_repeat(repeat, pace)) => {
      pace is :at_once
        and passes > 0
        and (@can_reach(from - repeat.body_size, to, passes - 1)
          or @can_reach(from + 1, to, passes - 1))
    }
    some(:end_forever(back, pace) | :end_repeat_until(back, pace)) => {
      pace is :at_once and passes > 0 and @can_reach(from - back, to, passes - 1)
    }
    some(:begin_repeat_asked(_, repeat)) => {
      last = from + repeat.body_size + 1
      @can_reach(from + 1, to, passes) or (last < @ops.size and @can_reach(last + 1, to, passes))
    }
    some(:skip(count)) => from + count < @ops.size and @can_reach(from + count + 1, to, passes)
    some(:skip_if(_, count) | :skip_unless(_, count)) => {
      @can_reach(from + 1, to, passes)
        or (from + count < @ops.size and @can_reach(from + count + 1, to, passes))
    }
    else => @can_reach(from + 1, to, passes)
  }
}

// Whether a turn that ends at this position may leave its task in this state.
spec fn Routine.can_end_turn(self, at: Int, state: State) -> Bool {
  match @ops.get(at) {
    none => state is :finished
    some(:wait(frames)) => if frames > 1 {
      state is :sleeping(left) and left == frames - 1
    } else {
      state is :ready
    }
    some(:end_repeat(_, pace) | :end_forever(_, pace) | :end_repeat_until(_, pace)) => {
      if pace is :at_once { state is :out_of_time } else { state is :ready }
    }
    some(:wait_asked(_)) => state is :sleeping(_) | :ready
    some(:activity(activity)) => activity.can_leave_task(state)
    some(:wait_until(_)) => state is :watching
    some(:broadcast_and_wait(sent)) => state is :awaiting(message, _) and message == sent
    some(:stop_this_script | :stop_all | :delete_this_clone) => state is :stopped
    else => false
  }
}

// Nobody has moved or left, and no delivery has been made or marked as done, and no line has called
// anyone else.
spec fn Kernel.keeps_cast(self, before: Kernel<Action, Condition, Question>) -> Bool {
  @members.size == before.members.size
    and @cast_size >= before.cast_size
    and @channels.size == before.channels.size
    and (every at in 0..@channels.size {
      @channels[at].done == before.channels[at].done
        and @channels[at].delivered == before.channels[at].delivered
    })
    and @queues.size == before.queues.size
    and (every at in 0..@queues.size { @queues[at].called == before.queues[at].called })
    and every place in 0..min(before.cast_size, @members.size) {
      @members[place].actor == before.members[place].actor
        and @members[place].tasks.size == before.members[place].tasks.size
    }
}

// All that one task has done to the others on stage is to stop some, by a block that it could
// reach.
spec fn Kernel.only_stops(
  self,
  before: Kernel<Action, Condition, Question>,
  story: Story<Action, Condition, Question>,
  place: Int,
  index: Int,
) -> Bool {
  @keeps_cast(before) and every p in 0..min(before.cast_size, @members.size) {
    every i, task in @members[p].tasks {
      (p == place and i == index)
        or task == before.members[p].tasks[i]
        or (task.state is :stopped | :interrupted(_) and before.can_stop(story, place, index, p))
    }
  }
}

// Tasks on stage are as they were, except that the members at `from..to` may have had some given
// this ending.
spec fn Kernel.only_stops_in(
  self,
  before: Kernel<Action, Condition, Question>,
  from: Int,
  to: Int,
  ending: State,
) -> Bool {
  @keeps_cast(before) and every place in 0..min(before.cast_size, @members.size) {
    every index, task in @members[place].tasks {
      task == before.members[place].tasks[index] or (from <= place < to and task.state == ending)
    }
  }
}

// Nothing has happened to any task but this one, which is still running.
spec fn Kernel.only_changes(
  self,
  before: Kernel<Action, Condition, Question>,
  place: Int,
  index: Int,
) -> Bool {
  @keeps_cast(before) and every p, member in @members {
    earlier = before.members[p]
    member.actor == earlier.actor
      and member.is_deleted == earlier.is_deleted
      and member.tasks.size == earlier.tasks.size
      and every i, task in member.tasks {
        if p == place and i == index { task.is_running() } else { task == earlier.tasks[i] }
      }
  }
}
