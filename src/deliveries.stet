// Broadcasts, from when they're sent until their listeners are done.

part of turns

// All the broadcasts of a message in one round make a single delivery, and deliveries are numbered
// from 1. Each one restarts all the listeners, so once none is running, all of them are done.
type Channel {
  is_sent: Bool = false,  // A delivery is due when this round ends.
  delivered: Int = 0,
  done: Int = 0,
  running_listeners: Int = 0,
  last_sender: Instance? = none,  // This is none if it came from outside the story.
}

// Returns the number of the delivery that will carry the broadcast.
fn Kernel.send(
  edit self,
  story: Story<Action, Condition, Question>,
  message: Message,
  sender: Instance?,
) -> Int {
  proved require @is_sound(story), story.has_message(message)
  proved require sender is not some(from) or story.has_instance(from.actor, from.index)
  claim @is_sound(story)

  edit channel = @channels[message.index]
  channel.is_sent = true
  channel.last_sender = sender
  one_more(channel.delivered)
}

fn Kernel.note_done_deliveries(edit self, story: Story<Action, Condition, Question>) {
  proved require @is_sound(story)
  claim @is_sound(story) and @channels.size == old @channels.size
  claim every message, before in old @channels {
    done = if before.running_listeners == 0 { before.delivered } else { before.done }
    @channels[message] == Channel { ..before, done }
  }

  for edit channel in @channels { channel.note_if_done() }
}

fn Kernel.number_deliveries(edit self, story: Story<Action, Condition, Question>) {
  proved require @is_sound(story)
  claim @is_sound(story) and @channels.size == old @channels.size
  claim every message, before in old @channels {
    after = @channels[message]
    not after.is_sent
      and after.running_listeners == before.running_listeners
      and after.delivered == before.delivered + Int(before.is_sent)
      and after.done
        == if before.is_sent and before.running_listeners == 0 {
          after.delivered
        } else {
          before.done
        }
  }

  for edit channel in @channels {
    if not channel.is_sent { continue }
    channel.is_sent = false
    channel.delivered = one_more(channel.delivered)
    channel.note_if_done()  // There may be no listeners.
  }
}

fn Channel.note_if_done(edit self) {
  if @running_listeners == 0 { @done = @delivered }
}

fn Kernel.restart_listeners(edit self, story: Story<Action, Condition, Question>) {
  proved require @is_sound(story), not @has_deletions
  claim @is_sound(story) and @members.size == old @members.size
  claim @keeps_deliveries(old self)
  claim every place in 0..@cast_size {
    @members[place].has_heard((old @members)[place], old self, story)
  }

  for place in 0..@cast_size {
    for index, routine in story.routines(@members[place].actor) {
      invariant @is_sound(story) and @has_called_up_to(old self, story, (place, index))

      if routine.trigger is :heard(message) and @channels[message.index].is_sent {
        @restart_listener(story, place, index, message)
      }
    }
  }
}

fn Kernel.restart_listener(
  edit self,
  story: Story<Action, Condition, Question>,
  place: Size,
  index: Size,
  message: Message,
) {
  proved require @is_sound(story), not @has_deletions, place < @cast_size
  proved require story.hears(@members[place].actor, index, message.index)
  claim @is_sound(story) and @members.size == old @members.size

  edit task = @members[place].tasks[index]
  if not task.is_running() {
    restarts = if task.state == :interrupted(@epoch) { one_more(task.restarts) } else { 0 }
    task = Task { state: :starting, restarts, had_ended: proof_only(true) }
    edit channel = @channels[message.index]
    channel.running_listeners = one_more(channel.running_listeners)
  } else if task.state is not :starting {
    restarts = one_more(task.restarts)
    if task.is_in_line_or_activity() { @leave_line_or_activity(story, place, index) }
    @members[place].tasks[index] = Task { state: :starting, restarts }
  }
}
