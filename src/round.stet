// A round, which gives each task that's due one turn, and then settles what the turns have done.

part of turns

// Opens a frame, which the caller closes, and plays its round. `ask` is given the events so far.
fn Kernel.play_round(
  edit self,
  story: Story<Action, Condition, Question>,
  ask: fn([Event<Action>], Actor, Query<Condition, Question>) -> Size,
) {
  proved require @is_sound(story), not @is_in_frame
  claim @is_sound(story) and @members.size == old @members.size
  claim @is_settled() and @is_in_frame
  claim @releases_nobody_early(old self, story) and @holds_nobody_up_for_nothing(story)
  claim terminates
  claim Kernel.give_turns.calls.size == 1
  claim never uses Kernel.take_turn except [Kernel.give_turns]
  claim never uses Kernel.begin_activity except [Kernel.reach_activity]

  @open_frame()
  @epoch = one_more(@epoch)
  @passes_in_round = 0
  @give_turns(story, ask)
  @settle(story)
}

fn Kernel.give_turns(
  edit self,
  story: Story<Action, Condition, Question>,
  ask: fn([Event<Action>], Actor, Query<Condition, Question>) -> Size,
) {
  proved require @is_sound(story), @is_in_frame
  claim @is_sound(story) and @members.size == old @members.size

  // Turns go strictly forward through the cast, so no task gets two.
  claim before Kernel.take_turn(_, _, place, index) {
    every Kernel.take_turn(_, _, earlier_place, earlier_index) returned _ {
      (earlier_place, earlier_index) < (place, index)
    }
  }

  // Whatever the others do with their turns, a task that's due gets its own, unless a stop block
  // stops it.
  claim @has_skipped_nobody(old self, story, (old @cast_size, 0))

  // Any other task sits the round out, with the same exception.
  claim @has_disturbed_nobody(old self, story, (old @cast_size, 0))

  // So loops and waits alone never cost anyone a turn.
  claim story.has_stop_block() or every place in 0..old @cast_size {
    every index in 0..(old @members)[place].tasks.size {
      if (old self).is_due(place, index) { has_had_turn(place, index) }
    }
  }

  // New clones wait for the next round, or each could make another and the round would never end.
  cast_size = @cast_size
  for place in 0..cast_size {
    // Nobody at this place or after it has had a turn yet.
    invariant every Kernel.take_turn(_, _, earlier_place, _) returned _ { earlier_place < place }
    invariant @has_disturbed_nobody(old self, story, (place, 0))

    // Everyone before this place has had the turns that they were due.
    invariant @has_skipped_nobody(old self, story, (place, 0))

    for index in 0..story.routines(@members[place].actor).size {
      invariant every Kernel.take_turn(_, _, earlier_place, earlier_index) returned _ {
        (earlier_place, earlier_index) < (place, index)
      }

      invariant @is_sound(story)
      invariant @has_disturbed_nobody(old self, story, (place, index))
      invariant @has_skipped_nobody(old self, story, (place, index))

      match @members[place].tasks[index].state {
        :not_started | :finished | :stopped | :interrupted(_) | :held_open => continue
        :sleeping(_) | :timed(_) => {
          @count_down(story, place, index)
          continue
        }
        :awaiting(message, delivery) => if @channels[message.index].done < delivery { continue }
        :queued(line, ticket) => if @queues[line.index].called != ticket { continue }
        :starting | :ready | :out_of_time | :watching | :finishing => {}
      }

      // Whoever this turn stops is stopped by a block that was in reach when the round began, and
      // whoever was already stopped stays so.
      spec so_far = self
      prove (old self).is_due(place, index)
      prove every victim in 0..cast_size {
        if @can_stop(story, place, index, victim) {
          (old self).can_stop(story, place, index, victim)
        }
      }

      @take_turn(story, place, index, ask)
      prove every p in 0..cast_size {
        every i, other in @members[p].tasks {
          (p == place and i == index)
            or other == so_far.members[p].tasks[i]
            or @was_stopped_by_block(old self, story, p, i)
        }
      }

      prove every p in 0..cast_size {
        every i in 0..@members[p].tasks.size {
          if so_far.was_stopped_by_block(old self, story, p, i) {
            @was_stopped_by_block(old self, story, p, i)
          }
        }
      }
    }
  }
}

inline fn Kernel.count_down(
  edit self,
  story: Story<Action, Condition, Question>,
  place: Size,
  index: Size,
) {
  proved require @is_sound(story), @state_of(place, index) is some(:sleeping(_) | :timed(_))
  claim @is_sound(story) and @only_changes(old self, place, index)
  claim @members[place].tasks[index].has_sat_out((old @members)[place].tasks[index])

  edit task = @members[place].tasks[index]
  if task.state is :sleeping(rounds) {
    task.state = wake_in(rounds)
  } else if task.state is :timed(rounds) {
    task.state = finish_in(rounds)
  }
}

// Does what has to wait until no round is under way.
fn Kernel.settle(edit self, story: Story<Action, Condition, Question>) {
  proved require @is_sound(story)
  claim @is_sound(story) and @members.size == old @members.size
  claim @is_settled()

  // Deleted clones leave, the listeners of each message that was sent start over, and that's all
  // that happens to any task.
  claim @cast_size == (old self).survivors().size
  claim every place, member in (old self).survivors() {
    @members[place].has_heard(member, old self, story)
  }

  // The earlier deliveries are done if no listener was running. The new one is too if there's no
  // listener at all.
  claim @channels.size == old @channels.size
  claim every message, before in old @channels {
    after = @channels[message]
    after.delivered == before.delivered + Int(before.is_sent)
      and after.done
        == if (old self).has_running_listener(story, message) {
          before.done
        } else if @has_running_listener(story, message) {
          before.delivered
        } else {
          after.delivered
        }
  }

  claim @releases_nobody_early(old self, story) and @holds_nobody_up_for_nothing(story)

  proof count_tells_if_any_runs(self, story)
  if @has_deletions { @recycle_clones(story) }

  // This comes before the deliveries, or a loop that broadcasts in every round would hide from a
  // waiting script that its listeners had finished.
  @note_done_deliveries(story)
  proof count_tells_if_any_runs(self, story)
  if @channels.any(channel => channel.is_sent) {
    @restart_listeners(story)
    @number_deliveries(story)
    proof count_tells_if_any_runs(self, story)
  }

  // This comes after the deliveries, since a restart can free a line or take a script out of one.
  for edit queue in @queues { queue.call_first() }
}
