// The terms of the claims about broadcasts and those who wait for them.

part of turns

// A script that's waiting for listeners is due a turn, unless one of them is still running.
spec fn Kernel.holds_nobody_up_for_nothing(
  self,
  story: Story<Action, Condition, Question>,
) -> Bool {
  every place, member in @members {
    every index, task in member.tasks {
      if task.state is :awaiting(message, _) {
        @is_due(place, index) or @has_running_listener(story, message.index)
      }
    }
  }
}

// A delivery that's done stays done. When one becomes done, each listener has ended, though a
// later delivery may have just started it afresh.
spec fn Kernel.releases_nobody_early(
  self,
  before: Kernel<Action, Condition, Question>,
  story: Story<Action, Condition, Question>,
) -> Bool {
  @channels.size == before.channels.size and every message, channel in @channels {
    channel.done >= before.channels[message].done and every member in @members {
      every index, task in member.tasks {
        if channel.done > before.channels[message].done
            and member.is_listening(story, index, message) {
          channel.delivered > channel.done and task.state is :starting and task.had_ended
        }
      }
    }
  }
}

spec fn Kernel.has_running_listener(
  self,
  story: Story<Action, Condition, Question>,
  message: Int,
) -> Bool {
  any member in @members {
    any index in 0..member.tasks.size { member.is_listening(story, index, message) }
  }
}

// Whether a task is a listener of the message, and is running.
spec fn Member.is_listening<Action: Owned + Copy, Condition: Owned + Copy, Question: Owned + Copy>(
  self,
  story: Story<Action, Condition, Question>,
  index: Int,
  message: Int,
) -> Bool {
  0 <= index < @tasks.size and @tasks[index].is_running() and story.hears(@actor, index, message)
}

// Whether one of an actor's scripts is triggered by the message with this index.
spec fn Story.hears(self, actor: Actor, index: Int, message: Int) -> Bool {
  @has_instance(actor, index)
    and @roles[actor.character.index].routines[index].trigger is :heard(heard)
    and heard.index == message
}

// Each listener of a message that was sent is about to start from the top, and no other task has
// changed.
spec fn Member.has_heard<Action: Owned + Copy, Condition: Owned + Copy, Question: Owned + Copy>(
  self,
  before: Member,
  kernel: Kernel<Action, Condition, Question>,
  story: Story<Action, Condition, Question>,
) -> Bool {
  @actor == before.actor
    and @is_deleted == before.is_deleted
    and @tasks.size == before.tasks.size
    and every index, task in @tasks {
      if kernel.is_calling(story, @actor, index) {
        task.is_restart_of(before.tasks[index], kernel.epoch)
      } else {
        task == before.tasks[index]
      }
    }
}

// Whether one of an actor's scripts is triggered by a message that's about to be delivered.
spec fn Kernel.is_calling(
  self,
  story: Story<Action, Condition, Question>,
  actor: Actor,
  index: Int,
) -> Bool {
  story.has_instance(actor, index)
    and story.roles[actor.character.index].routines[index].trigger is :heard(message)
    and message.index < @channels.size
    and @channels[message.index].is_sent
}

// A task that had ended counts its restarts from 0, unless it has only just been interrupted.
spec fn Task.is_restart_of(self, before: Task, epoch: Int) -> Bool {
  @state is :starting
    and if before.is_running() {
      self == before or not @had_ended
    } else {
      @had_ended
        and @restarts == if before.state == :interrupted(epoch) { before.restarts + 1 } else { 0 }
    }
}

// The listeners that come before `next` have heard their messages, and no other task has changed.
spec fn Kernel.has_called_up_to(
  self,
  before: Kernel<Action, Condition, Question>,
  story: Story<Action, Condition, Question>,
  next: (Int, Int),
) -> Bool {
  @keeps_deliveries(before)
    and @members.size == before.members.size
    and every place, member in @members {
      earlier = before.members[place]
      member.actor == earlier.actor
        and member.is_deleted == earlier.is_deleted
        and member.tasks.size == earlier.tasks.size
        and every index, task in member.tasks {
          if (place, index) < next and before.is_calling(story, member.actor, index) {
            task.is_restart_of(earlier.tasks[index], before.epoch)
          } else {
            task == earlier.tasks[index]
          }
        }
    }
}

// Nothing about the messages has changed, apart from the counts of those that are being delivered.
spec fn Kernel.keeps_deliveries(self, before: Kernel<Action, Condition, Question>) -> Bool {
  @channels.size == before.channels.size and every message, channel in @channels {
    channel.done == before.channels[message].done
      and channel.delivered == before.channels[message].delivered
      and channel.is_sent == before.channels[message].is_sent
      and (channel.is_sent
        or channel.running_listeners == before.channels[message].running_listeners)
  }
}

proof fn count_tells_if_any_runs<Action: Owned + Copy, Condition: Owned + Copy, Question: Owned + Copy>(
  kernel: Kernel<Action, Condition, Question>,
  story: Story<Action, Condition, Question>,
) {
  claim every message in 0..kernel.channels.size {
    kernel.listener_count(story, message) >= 0
      and (kernel.listener_count(story, message) > 0) == kernel.has_running_listener(story, message)
  }
}
