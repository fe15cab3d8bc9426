// What's true of the kernel between any two blocks of any script.

part of turns

// Stage claims this, and README.md's "What's proved" rests on its parts. So don't drop one just
// because no other proof needs it.
spec fn Kernel.is_sound(self, story: Story<Action, Condition, Question>) -> Bool {
  @has_room(story)
    and @is_in_order(story)
    and @has_sound_tasks(story)
    and @has_sound_channels(story)
    and @has_true_counts(story)
    and @has_no_ghosts()
    and @has_new_numbers()
    and @accounts_for_clones()
    and @has_sound_activities(story)
    and @ends_each_activity_once()
    and @can_order_endings()
    and @has_sound_lines(story)
}

// An original has a task and counters for each of its scripts, and a member of the pool has enough
// to be anyone's clone.
spec fn Kernel.has_room(self, story: Story<Action, Condition, Question>) -> Bool {
  story.roles.size <= @cast_size <= @members.size
    and @channels.size == story.message_names.size
    and @queues.size == story.line_names.size
    and every place, member in @members {
      every character, role in story.roles {
        if place == character or place >= story.roles.size {
          member.tasks.size >= role.routines.size and member.counters.size >= role.counter_count
        }
      }
    }
}

// The originals come first, and then the clones, oldest first.
spec fn Kernel.is_in_order(self, story: Story<Action, Condition, Question>) -> Bool {
  @clones_made >= 0 and every place, member in @members {
    if place < story.roles.size {
      member.actor.character.index == place
        and member.actor.clone_number == 0
        and not member.is_deleted
    } else if place < @cast_size {
      member.actor.character.index < story.roles.size
        and 0 < member.actor.clone_number <= @clones_made
        and (@has_deletions or not member.is_deleted)
        and every earlier in 0..place {
          member.is_deleted
            or @members[earlier].is_deleted
            or @members[earlier].actor.clone_number < member.actor.clone_number
        }
    } else {
      true
    }
  }
}

// Only someone who's on stage has a running task, and it's at a real position in a real script.
spec fn Kernel.has_sound_tasks(self, story: Story<Action, Condition, Question>) -> Bool {
  every place, member in @members {
    every index, task in member.tasks {
      if task.is_running() {
        place < @cast_size
          and not member.is_deleted
          and story.has_instance(member.actor, index)
          and task.can_be_in(story.roles[member.actor.character.index].routines[index])
          and (task.state is not :awaiting(message, delivery) or @has_sent(message, delivery))
      }
    }
  }
}

// The delivery has been made, or will be when this round ends.
spec fn Kernel.has_sent(self, message: Message, delivery: Int) -> Bool {
  message.index < @channels.size
    and delivery <= @channels[message.index].delivered + Int(@channels[message.index].is_sent)
}

spec fn Task.can_be_in<Action: Owned + Copy, Condition: Owned + Copy, Question: Owned + Copy>(
  self,
  routine: Routine<Action, Condition, Question>,
) -> Bool {
  @at <= routine.ops.size and match @state {
    :starting => @at == 0
    :watching => routine.ops.get(@at) is some(:wait_until(_))
    :awaiting(message, _) =>
      routine.ops.get(@at - 1) is some(:broadcast_and_wait(sent)) and sent == message
    :queued(line, _) => routine.ops.get(@at) is some(:activity(activity)) and activity.line == line
    :timed(_) | :held_open | :finishing => routine.ops.get(@at - 1) is some(:activity(_))
    else => true
  }
}

spec fn Kernel.has_sound_channels(self, story: Story<Action, Condition, Question>) -> Bool {
  every channel in @channels {
    0 <= channel.done <= channel.delivered
      and (channel.last_sender is not some(sender)
        or story.has_instance(sender.actor, sender.index))
  }
}

spec fn Kernel.has_true_counts(self, story: Story<Action, Condition, Question>) -> Bool {
  every message, channel in @channels {
    channel.running_listeners == @listener_count(story, message)
  }
}

spec fn Kernel.listener_count(
  self,
  story: Story<Action, Condition, Question>,
  message: Int,
) -> Int {
  @members.sum(member => member.listener_count(story, message))
}

spec fn Member.listener_count<Action: Owned + Copy, Condition: Owned + Copy, Question: Owned + Copy>(
  self,
  story: Story<Action, Condition, Question>,
  message: Int,
) -> Int {
  range_list(0, @tasks.size).count(index => @is_listening(story, index, message))
}

spec fn Kernel.has_no_ghosts(self) -> Bool {
  is_silent_after_deletions(@history()) and every event in @history() {
    if event is :deleted(clone) { @is_gone(clone) }
  }
}

// Each number that this stage has given out is above those that it inherited, and has been counted.
spec fn Kernel.has_new_numbers(self) -> Bool {
  opaque

  @inherited.clone <= @clones_made
    and 0 <= @inherited.activity <= @activities_begun
    and every event in @history() {
      match event {
        :cloned(_, clone) => @inherited.clone < clone.clone_number <= @clones_made
        :begun(_, _, number, _) => @inherited.activity < number <= @activities_begun
        else => true
      }
    }
}

// Each clone that has been made is still on stage, or there's an event for its deletion.
spec fn Kernel.accounts_for_clones(self) -> Bool {
  opaque

  every event in @history() {
    if event is :cloned(_, clone) { @is_on_stage(clone) or has_deletion(@history(), clone) }
  }
}

spec fn has_deletion<Action: Owned + Copy>(events: [Event<Action>], clone: Actor) -> Bool {
  any event in events { event is :deleted(deleted) and deleted == clone }
}

spec fn Kernel.history(self) -> [Event<Action>] { @reported + @events }

// The clone's number has been used up, and nobody on stage has it.
spec fn Kernel.is_gone(self, clone: Actor) -> Bool {
  0 < clone.clone_number <= @clones_made and every place, member in @members {
    place >= @cast_size or member.is_deleted or member.actor.clone_number != clone.clone_number
  }
}

spec fn Story.has_instance(self, actor: Actor, index: Int) -> Bool {
  actor.character.index < @roles.size and 0 <= index < @roles[actor.character.index].routines.size
}

// This is true between rounds.
spec fn Kernel.is_settled(self) -> Bool {
  not @has_deletions and every channel in @channels {
    not channel.is_sent and (channel.running_listeners > 0 or channel.done == channel.delivered)
  }
}
