// Activities, which take time, and the lines in which scripts take turns at them. A script that's
// in an activity is paused just past its block, and one that's in line is paused at it.

part of turns

type Outcome = finished | cut_short

// A line. Each script that joins it takes a ticket, and those are numbered from 1.
type Queue {
  user: Instance? = none,               // Its activity is under way.
  waiting: Map<Int, Instance> = Map(),  // These are the holders of its tickets.
  // These are the waiting tickets, in order. One that leaves is only dropped when the kernel
  // settles, so that a whole crowd can leave in one pass.
  order: List<Int> = [],
  last_ticket: Int = 0,
  called: Int = 0,  // This ticket's holder begins at its turn in the round. It's 0 if nobody does.
}

fn Queue.is_busy(self) -> Bool { @user is not none or not @waiting.is_empty() }

fn Queue.call_first(edit self) {
  proved require @is_sound()
  claim @is_sound()

  if @order.size != @waiting.size { @order.retain(ticket => @waiting.has(ticket)) }
  @called = if @user is none and @order.first() is some(first) { first } else { 0 }
}

// Counts from 1. It's only right between rounds.
fn Queue.position(self, ticket: Int) -> Size { @order.partition_point(other => other < ticket) + 1 }

fn Task.is_in_line_or_activity(self) -> Bool {
  @state is :queued(_, _) | :timed(_) | :held_open | :finishing
}

// Like `wake_in`, for a task that's in a timed activity.
fn finish_in(rounds: Size) -> State {
  if rounds > 1 { :timed(rounds - 1) } else { :finishing }
}

fn Routine.activity_at(self, at: Int) -> read Activity<Action, Question> {
  proved require @ops.get(at) is some(:activity(_))

  some(:activity(activity)) = @ops.get(at) else panic("the task isn't at an activity's block")
  activity
}

// Begins the activity, unless the task has to join its line.
fn Kernel.reach_activity(
  edit self,
  story: Story<Action, Condition, Question>,
  place: Size,
  index: Size,
  at: Size,
  ask: fn([Event<Action>], Actor, Query<Condition, Question>) -> Size,
) {
  proved require @is_sound(story), place < @cast_size, index < @members[place].tasks.size
  proved require @is_in_frame, @members[place].tasks[index].is_running()
  proved require not @members[place].tasks[index].has_activity_under_way()
  proved require @members[place].tasks[index].state is not :queued(_, _)
    or (@is_due(place, index) and @members[place].tasks[index].at == at)
  proved require story.routines(@members[place].actor)[index].ops.get(at) is some(:activity(_))
  claim @is_sound(story) and @only_changes(old self, place, index)
  claim story.routines(@members[place].actor)[index]
    .can_end_turn(at, @members[place].tasks[index].state)

  // Waiting in line doesn't take a task past the block.
  claim @members[place].tasks[index].at
    == at + Int(@members[place].tasks[index].has_activity_under_way())

  // Nobody is overtaken. A task only begins if its ticket is ahead of all the others in its line,
  // and otherwise it takes one that's behind them.
  claim if story.routines(@members[place].actor)[index].ops[at] is :activity(activity) {
    every member in @members {
      every other in member.tasks {
        if other.state is :queued(line, theirs) and activity.line == line {
          if @members[place].tasks[index].state is :queued(_, mine) {
            theirs <= mine and mine > (old @queues)[line.index].last_ticket
          } else {
            (old @members)[place].tasks[index].state is :queued(_, mine) and mine < theirs
          }
        }
      }
    }
  }

  activity = story.routines(@members[place].actor)[index].activity_at(at)
  if @members[place].tasks[index].state is :queued(_, _) {
    @leave_line(story, place, index)  // It only has a turn because it was called.
  } else if activity.line is some(line) and @queues[line.index].is_busy() {
    return @join_line(story, place, index, at, line)
  }

  @begin_activity(story, place, index, at, ask)
}

fn Kernel.join_line(
  edit self,
  story: Story<Action, Condition, Question>,
  place: Size,
  index: Size,
  at: Size,
  line: Line,
) {
  proved require @is_sound(story), @is_between_blocks(place, index)
  proved require story.routines(@members[place].actor)[index].ops.get(at)
      is some(:activity(activity))
    and activity.line == line
  claim @is_sound(story) and @only_changes(old self, place, index)

  edit queue = @queues[line.index]
  ticket = one_more(queue.last_ticket)
  queue.last_ticket = ticket
  queue.waiting[ticket] = Instance { actor: @members[place].actor, index }
  queue.order.push(ticket)
  edit task = @members[place].tasks[index]
  task.state = :queued(line, ticket)
  task.at = at
}

fn Kernel.leave_line(
  edit self,
  story: Story<Action, Condition, Question>,
  place: Size,
  index: Size,
) {
  proved require @is_sound(story), @state_of(place, index) is some(:queued(_, _))
  claim @is_sound(story) and @only_changes(old self, place, index)

  edit task = @members[place].tasks[index]
  :queued(line, ticket) = task.state else panic("the task isn't in a line")
  _ = @queues[line.index].waiting.swap_remove(ticket)
  task.state = :ready
}

fn Kernel.begin_activity(
  edit self,
  story: Story<Action, Condition, Question>,
  place: Size,
  index: Size,
  at: Size,
  ask: fn([Event<Action>], Actor, Query<Condition, Question>) -> Size,
) {
  proved require @is_sound(story), @is_in_frame, @is_between_blocks(place, index)
  proved require story.routines(@members[place].actor)[index].ops.get(at)
      is some(:activity(activity))
    and (activity.line is not some(line) or @queues[line.index].is_spare())
  claim @is_sound(story) and @only_changes(old self, place, index)

  // It's reported under the next number, which is the one that the task keeps.
  claim @activities_begun == old @activities_begun + 1
  claim @under_way.get(Instance { actor: @members[place].actor, index }) == @activities_begun
  claim @events.size == old @events.size + 1
    and @events.last() is some(:begun(actor, _, begun, _))
    and (actor, begun) == (@members[place].actor, @activities_begun)

  owner = Instance { actor: @members[place].actor, index }
  activity = story.routines(owner.actor)[index].activity_at(at)
  frames: Size? = match activity.length {
    :open => none
    :frames(count) => max(count, 1)
    :asked(question) => max(ask(@events, owner.actor, :how_many(question)), 1)
  }

  number = one_more(@activities_begun)
  @activities_begun = number
  @under_way[owner] = number
  if frames is none { @open_activities[number] = owner }
  if activity.line is some(line) { @queues[line.index].user = owner }
  @events.push(:begun(owner.actor, activity.action, number, frames))
  edit task = @members[place].tasks[index]
  task.state = if frames is some(count) { finish_in(count) } else { :held_open }
  task.at = at + 1
}

fn Kernel.mark_done(edit self, story: Story<Action, Condition, Question>, number: Int) -> Bool {
  proved require @is_sound(story), not @has_deletions
  claim @is_sound(story)

  owner = @open_activities.swap_remove(number) else return false
  place = @place_of(owner.actor) else panic("a clone's activities end before it's deleted")
  @members[place].tasks[owner.index].state = :finishing
  true
}

// Takes a task out of its line, or cuts its activity short, just before it's stopped or restarted.
fn Kernel.leave_line_or_activity(
  edit self,
  story: Story<Action, Condition, Question>,
  place: Size,
  index: Size,
) {
  proved require @is_sound(story), place < @cast_size, index < @members[place].tasks.size
  proved require @members[place].tasks[index].is_in_line_or_activity()
  claim @is_sound(story) and @only_changes(old self, place, index)
  claim @members[place].tasks[index] == Task { ..(old @members)[place].tasks[index], state: :ready }

  if @members[place].tasks[index].state is :queued(_, _) {
    @leave_line(story, place, index)
  } else {
    @end_activity(story, place, index, :cut_short)
  }
}

fn Kernel.end_activity(
  edit self,
  story: Story<Action, Condition, Question>,
  place: Size,
  index: Size,
  outcome: Outcome,
) {
  proved require @is_sound(story), place < @cast_size, index < @members[place].tasks.size
  proved require @members[place].tasks[index].has_activity_under_way()

  // An activity only finishes once its frames are up, or it has been marked as done.
  proved require outcome is :cut_short
    or (@is_in_frame and @members[place].tasks[index].state is :finishing)
  claim @is_sound(story) and @only_changes(old self, place, index)
  claim @members[place].tasks[index] == Task { ..(old @members)[place].tasks[index], state: :ready }

  // What's reported is this task's own activity, with this outcome.
  claim @events.size == old @events.size + 1
    and @events.last() is some(event)
    and event is :finished(who, _, ended) | :cut_short(who, _, ended)
    and who == @members[place].actor
    and (old @under_way).get(Instance { actor: who, index }) == ended
    and (event is :finished(_, _, _)) == (outcome is :finished)

  actor = @members[place].actor
  edit task = @members[place].tasks[index]
  activity = story.routines(actor)[index].activity_at(task.at - 1)
  number = @under_way.swap_remove(Instance { actor, index }) else panic("it has no activity")
  if task.state is :held_open { _ = @open_activities.swap_remove(number) }
  task.state = :ready
  if activity.line is some(line) { @queues[line.index].user = none }
  if not @is_in_frame { @cut_scripts[number] = index }
  @events.push(match outcome {
    :finished => :finished(actor, activity.action, number)
    :cut_short => :cut_short(actor, activity.action, number)
  })
}
