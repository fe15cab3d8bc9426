// The terms that the kernel's claims are written in. None of this is compiled.

part of turns

spec fn Kernel.state_of(self, place: Int, index: Int) -> State? {
  if 0 <= place < @members.size and 0 <= index < @members[place].tasks.size {
    @members[place].tasks[index].state
  } else {
    none
  }
}

spec fn Kernel.script_count(self, story: Story<Action, Condition>, place: Int) -> Int {
  member = @members.get(place) else return 0
  role = story.roles.get(member.actor.character.index) else return 0
  role.routines.size
}

// Whether a task is owed a turn.
spec fn Kernel.is_due(self, place: Int, index: Int) -> Bool {
  match @state_of(place, index) {
    some(:starting | :ready | :watching) => true
    some(:awaiting(message, delivery)) => {
      message.index < @channels.size and @channels[message.index].done >= delivery
    }
    else => false
  }
}

spec fn Kernel.is_served(self, place: Int, index: Int) -> Bool {
  @state_of(place, index) is some(:stopped)
    or any Kernel.take_turn(_, _, turn_place, turn_index) returned _ {
      turn_place == place and turn_index == index
    }
}

// Each task that was due has been served, or else is still due and isn't behind `next`.
spec fn Kernel.has_skipped_nobody(
  self,
  before: Kernel<Action, Condition>,
  story: Story<Action, Condition>,
  next: (Int, Int),
) -> Bool {
  every place in 0..before.cast_size {
    every index in 0..before.script_count(story, place) {
      if before.is_due(place, index) {
        @is_served(place, index) or ((place, index) >= next and @is_due(place, index))
      }
    }
  }
}

// Nobody has moved or left, and no delivery has been marked as done.
spec fn Kernel.keeps_cast(self, before: Kernel<Action, Condition>) -> Bool {
  @members.size == before.members.size
    and @cast_size >= before.cast_size
    and @channels.size == before.channels.size
    and (every at in 0..@channels.size { @channels[at].done == before.channels[at].done })
    and every place in 0..min(before.cast_size, @members.size) {
      @members[place].actor == before.members[place].actor
        and @members[place].tasks.size == before.members[place].tasks.size
    }
}

// All that one task has done to the others on stage is to stop some.
spec fn Kernel.only_stops(self, before: Kernel<Action, Condition>, place: Int, index: Int) -> Bool {
  @keeps_cast(before) and every p in 0..min(before.cast_size, @members.size) {
    every i in 0..@members[p].tasks.size {
      (p == place and i == index)
        or @members[p].tasks[i].state is :stopped
        or @members[p].tasks[i].state == before.members[p].tasks[i].state
    }
  }
}
