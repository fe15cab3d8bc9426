// The terms of the claims about activities and lines.

part of turns

spec fn Task.has_activity_under_way(self) -> Bool { @state is :timed(_) | :held_open | :finishing }

// `under_way` has just the tasks that are in an activity, and each has its own number. An open
// activity is in `open_activities` until it's marked as done.
spec fn Kernel.has_sound_activities(self, story: Story<Action, Condition, Question>) -> Bool {
  opaque

  (every place, member in @members {
    every index, task in member.tasks {
      if place < @cast_size and not member.is_deleted {
        match @under_way.get(Instance { actor: member.actor, index }) {
          none => not task.has_activity_under_way()
          some(number) => {
            task.has_activity_under_way()
              and @open_activities.has(number) == (task.state is :held_open)
          }
        }
      }
    }
  })
    and (every owner, number in @under_way {
      @is_on_stage(owner.actor)
        and story.has_instance(owner.actor, owner.index)
        and 0 < number <= @activities_begun
        and every other, other_number in @under_way { other == owner or other_number != number }
    })
    and every number, owner in @open_activities { @under_way.get(owner) == number }
}

spec fn Kernel.is_on_stage(self, actor: Actor) -> Bool {
  any place, member in @members {
    place < @cast_size and not member.is_deleted and member.actor == actor
  }
}

// Each activity that has begun on this stage is either under way, or has been reported once as
// finished or cut short. No other number has been reported as either.
spec fn Kernel.ends_each_activity_once(self) -> Bool {
  opaque

  every number: Int {
    @history().count(event => ends(event, number)) + @under_way.values().count(n => n == number)
      == Int(@inherited.activity < number <= @activities_begun)
  }
}

spec fn ends<Action: Owned + Copy>(event: Event<Action>, number: Int) -> Bool {
  event is :finished(_, _, ended) | :cut_short(_, _, ended) and ended == number
}

// Between frames, the only events are cuts and deletions, and each cut's script has been noted.
// That's what `open_frame` needs to sort them, and it's why code that makes any other event
// requires `is_in_frame`.
spec fn Kernel.can_order_endings(self) -> Bool {
  @is_in_frame or every event in @events {
    event is :deleted(_) or (event is :cut_short(_, _, number) and @cut_scripts.has(number))
  }
}

// Each line knows whose activity is under way in it, and who holds each of its tickets.
spec fn Kernel.has_sound_lines(self, story: Story<Action, Condition, Question>) -> Bool {
  opaque

  every member in @members {
    every index, task in member.tasks {
      owner = Instance { actor: member.actor, index }
      (task.state is not :queued(line, ticket)
          or (line.index < @queues.size and @queues[line.index].waiting.get(ticket) == owner))
        and (member.line_in_use(story, index) is not some(used)
          or (used.index < @queues.size and @queues[used.index].user == owner))
    }
  }
    and every queue in @queues {
      queue.is_sound()
        and (queue.user is not some(user) or story.has_instance(user.actor, user.index))
    }
}

// Tickets keep their order, and one is only called if it's the first in a free line.
spec fn Queue.is_sound(self) -> Bool {
  0 <= @called <= @last_ticket
    and (every later, ticket in @order {
      0 < ticket <= @last_ticket and every earlier in 0..later { @order[earlier] < ticket }
    })
    and (every ticket, _ in @waiting { @order.has(ticket) and ticket >= @called })
    and (@user is none or not @waiting.has(@called))
}

// The line that's named by the activity that a task has under way.
spec fn Member.line_in_use<Action: Owned + Copy, Condition: Owned + Copy, Question: Owned + Copy>(
  self,
  story: Story<Action, Condition, Question>,
  index: Int,
) -> Line? {
  if 0 <= index < @tasks.size
      and @tasks[index].has_activity_under_way()
      and story.has_instance(@actor, index)
      and story.roles[@actor.character.index].routines[index].ops.get(@tasks[index].at - 1)
        is some(:activity(activity)) {
    activity.line
  } else {
    none
  }
}

spec fn Kernel.shares_no_line(self, story: Story<Action, Condition, Question>) -> Bool {
  every place, member in @members {
    every index in 0..member.tasks.size {
      if member.line_in_use(story, index) is some(line) {
        every other_place, other in @members {
          every other_index in 0..other.tasks.size {
            (other_place == place and other_index == index)
              or other.line_in_use(story, other_index) != line
          }
        }
      }
    }
  }
}

// Whether a turn that ends at this activity's block may leave its task in this state.
spec fn Activity.can_leave_task(self, state: State) -> Bool {
  if state is :queued(line, _) { return @line == line }
  match @length {
    :open => state is :held_open
    :frames(frames) if frames > 1 => state is :timed(left) and left == frames - 1
    :frames(_) => state is :finishing
    :asked(_) => state is :timed(_) | :finishing
  }
}

// Nobody is using the line, and nobody who's waiting has been called to use it.
spec fn Queue.is_spare(self) -> Bool { @user is none and not @waiting.has(@called) }

// The task is running, and isn't in an activity or a line.
spec fn Kernel.is_between_blocks(self, place: Size, index: Size) -> Bool {
  place < min(@cast_size, @members.size)
    and index < @members[place].tasks.size
    and @members[place].tasks[index].is_running()
    and not @members[place].tasks[index].is_in_line_or_activity()
}

// The task is in the open activity with this number, which hasn't been marked as done.
spec fn Kernel.is_held_by(self, member: Member, index: Size, number: Int) -> Bool {
  member.tasks.get(index)?.state is some(:held_open)
    and @under_way.get(Instance { actor: member.actor, index }) == number
}
