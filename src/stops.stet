// Ending scripts, whether they finish or are stopped.

part of turns

fn Kernel.stop_all(edit self, story: Story<Action, Condition, Question>) {
  proved require @is_sound(story)
  claim @is_sound(story) and @only_stops_in(old self, 0, @cast_size, :stopped)
  claim every member in @members { member.is_idle() }
  claim every place in story.roles.size..@cast_size { @members[place].is_deleted }
  claim every channel in @channels { not channel.is_sent }

  for place in 0..story.roles.size {
    invariant every earlier in 0..place { @members[earlier].is_idle() }

    @stop_member(story, place)
  }

  for place in story.roles.size..@cast_size {
    invariant every earlier in 0..place { @members[earlier].is_idle() }

    @delete_clone(story, place)
  }

  for edit channel in @channels { channel.is_sent = false }
  @epoch = one_more(@epoch)
}

fn Kernel.stop_others(
  edit self,
  story: Story<Action, Condition, Question>,
  place: Size,
  spared: Size,
) {
  proved require @is_sound(story), place < @cast_size, spared < @members[place].tasks.size
  claim @is_sound(story) and @only_stops_in(old self, place, place + 1, :interrupted(@epoch))
  claim @members[place].tasks[spared] == old @members[place].tasks[spared]

  for index in 0..@members[place].tasks.size {
    if index != spared { @end_task(story, place, index, :interrupted(@epoch)) }
  }
}

fn Kernel.stop_member(edit self, story: Story<Action, Condition, Question>, place: Size) {
  proved require @is_sound(story), place < @cast_size
  claim @is_sound(story) and @only_stops_in(old self, place, place + 1, :stopped)
  claim @members[place].is_idle()

  for index in 0..@members[place].tasks.size { @end_task(story, place, index, :stopped) }
}

// Does nothing to a task that isn't running.
fn Kernel.end_task(
  edit self,
  story: Story<Action, Condition, Question>,
  place: Size,
  index: Size,
  ending: State,
) {
  proved require @is_sound(story), place < @cast_size, index < @members[place].tasks.size
  proved require ending is :finished | :stopped | :interrupted(_)
  claim @is_sound(story) and @members.size == old @members.size

  if not @members[place].tasks[index].is_running() { return }
  if @members[place].tasks[index].is_in_line_or_activity() {
    @leave_line_or_activity(story, place, index)
  }

  actor = @members[place].actor
  spec so_far = self
  @members[place].tasks[index].state = ending
  prove every message in 0..@channels.size {
    @members[place].listener_count(story, message)
      == so_far.members[place].listener_count(story, message)
        - Int(story.hears(actor, index, message))
  }

  prove every message in 0..@channels.size {
    @listener_count(story, message)
      == so_far.listener_count(story, message) - Int(story.hears(actor, index, message))
  }

  if story.routines(actor)[index].trigger is :heard(message) {
    @channels[message.index].running_listeners -= 1
  }
}
