// The terms that the kernel's claims are written in. None of this is compiled.

part of turns

spec fn Kernel.state_of(self, place: Int, index: Int) -> State? {
  if 0 <= place < @members.size and 0 <= index < @members[place].tasks.size {
    @members[place].tasks[index].state
  } else {
    none
  }
}

spec fn Kernel.script_count(self, story: Story<Action, Condition>, place: Int) -> Int {
  member = @members.get(place) else return 0
  role = story.roles.get(member.actor.character.index) else return 0
  role.routines.size
}

// Whether a task is owed a turn.
spec fn Kernel.is_due(self, place: Int, index: Int) -> Bool {
  match @state_of(place, index) {
    some(:starting | :ready | :watching) => true
    some(:awaiting(message, delivery)) => {
      message.index < @channels.size and @channels[message.index].done >= delivery
    }
    else => false
  }
}

spec fn Kernel.is_served(self, place: Int, index: Int) -> Bool {
  @state_of(place, index) is some(:stopped)
    or any Kernel.take_turn(_, _, turn_place, turn_index) returned _ {
      turn_place == place and turn_index == index
    }
}

// Each task that was due has been served, or else is still due and isn't behind `next`.
spec fn Kernel.has_skipped_nobody(
  self,
  before: Kernel<Action, Condition>,
  story: Story<Action, Condition>,
  next: (Int, Int),
) -> Bool {
  every place in 0..before.cast_size {
    every index in 0..before.script_count(story, place) {
      if before.is_due(place, index) {
        @is_served(place, index) or ((place, index) >= next and @is_due(place, index))
      }
    }
  }
}

// Nobody has moved or left, and no delivery has been marked as done.
spec fn Kernel.keeps_cast(self, before: Kernel<Action, Condition>) -> Bool {
  @members.size == before.members.size
    and @cast_size >= before.cast_size
    and @channels.size == before.channels.size
    and (every at in 0..@channels.size { @channels[at].done == before.channels[at].done })
    and every place in 0..min(before.cast_size, @members.size) {
      @members[place].actor == before.members[place].actor
        and @members[place].tasks.size == before.members[place].tasks.size
    }
}

// All that one task has done to the others on stage is to stop some.
spec fn Kernel.only_stops(self, before: Kernel<Action, Condition>, place: Int, index: Int) -> Bool {
  @keeps_cast(before) and every p in 0..min(before.cast_size, @members.size) {
    every i in 0..@members[p].tasks.size {
      (p == place and i == index)
        or @members[p].tasks[i].state is :stopped
        or @members[p].tasks[i].state == before.members[p].tasks[i].state
    }
  }
}

spec fn Stage.pool_size(self) -> Int { @kernel.members.size - @story.roles.size }

spec fn Actor.goes_before(self, other: Actor) -> Bool {
  (@clone_number, @character.index) < (other.clone_number, other.character.index)
}

spec fn Member.is_idle(self) -> Bool {
  every task in @tasks { not task.is_running() }
}

// Each running task is one of its actor's scripts, and nothing else is running that script for
// that actor, whether on stage or in the pool.
spec fn Kernel.runs_nothing_twice(self, story: Story<Action, Condition>) -> Bool {
  every place, member in @members {
    every index, task in member.tasks {
      if task.is_running() {
        story.has_instance(member.actor, index) and every other_place, other in @members {
          other_place == place or other.actor != member.actor or other.is_idle()
        }
      }
    }
  }
}

// Whether one of an actor's scripts is triggered by the message with this index.
spec fn Story.hears(self, actor: Actor, index: Int, message: Int) -> Bool {
  @has_instance(actor, index)
    and @roles[actor.character.index].routines[index].trigger is :heard(heard)
    and heard.index == message
}

// Whether a task is a listener of the message, and is running.
spec fn Member.is_listening<Action: Owned + Copy, Condition: Owned + Copy>(
  self,
  story: Story<Action, Condition>,
  index: Int,
  message: Int,
) -> Bool {
  0 <= index < @tasks.size and @tasks[index].is_running() and story.hears(@actor, index, message)
}
