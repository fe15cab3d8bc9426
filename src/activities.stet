// Activities, which take time, and the lines in which scripts take turns at them. A script that's
// in an activity is paused just past its block, and one that's in line is paused at it.

part of turns

type Outcome = finished | cut_short

// A line. Each script that joins it takes a ticket, and those are numbered from 1.
type Queue {
  user: Instance? = none,  // Its activity is under way.
  waiting: Set<Int> = Set(),
  // These are the waiting tickets, in order. One that leaves is only dropped when the kernel
  // settles, so that a whole crowd can leave in one pass.
  order: List<Int> = [],
  last_ticket: Int = 0,
  called: Int = 0,  // This ticket's holder begins at its turn in the round. It's 0 if nobody does.
}

fn Queue.join(edit self) -> Int {
  @last_ticket = one_more(@last_ticket)
  @waiting.add(@last_ticket)
  @order.push(@last_ticket)
  @last_ticket
}

fn Queue.call_first(edit self) {
  if @order.size != @waiting.size { @order.retain(ticket => @waiting.has(ticket)) }
  @called = if @user is none and @order.first() is some(first) { first } else { 0 }
}

// Counts from 1. It's only right between rounds.
fn Queue.position(self, ticket: Int) -> Size { @order.partition_point(other => other < ticket) + 1 }

fn Task.is_at_activity(self) -> Bool {
  @state is :queued(_, _) | :timed(_) | :held_open | :finishing
}

// Like `wake_in`, for a task that's in a timed activity.
fn finish_in(rounds: Size) -> State {
  if rounds > 1 { :timed(rounds - 1) } else { :finishing }
}

fn Routine.activity_at(self, at: Int) -> read Activity<Action, Question> {
  some(:activity(activity)) = @ops.get(at) else panic("the task isn't at an activity's block")
  activity
}

// Begins the activity, unless the task has to join its line.
fn Kernel.reach_activity(
  edit self,
  place: Size,
  index: Size,
  activity: Activity<Action, Question>,
  at: Size,
  ask: fn([Event<Action>], Actor, Query<Condition, Question>) -> Size,
) {
  if activity.line is some(line) {
    edit queue = @queues[line.index]
    if @members[place].tasks[index].state is :queued(_, ticket) {
      _ = queue.waiting.swap_remove(ticket)  // It only has a turn because it was called.
    } else if queue.user is not none or not queue.waiting.is_empty() {
      ticket = queue.join()
      return @pause(place, index, :queued(line, ticket), at)
    }

    queue.user = Instance { actor: @members[place].actor, index }
  }

  @begin_activity(place, index, activity, at, ask)
}

fn Kernel.begin_activity(
  edit self,
  place: Size,
  index: Size,
  activity: Activity<Action, Question>,
  at: Size,
  ask: fn([Event<Action>], Actor, Query<Condition, Question>) -> Size,
) {
  actor = @members[place].actor
  @activities_begun = one_more(@activities_begun)
  @under_way[Instance { actor, index }] = @activities_begun
  frames: Size? = match activity.length {
    :open => none
    :frames(count) => max(count, 1)
    :asked(question) => max(ask(@events, actor, :how_many(question)), 1)
  }

  @events.push(:begun(actor, activity.action, @activities_begun, frames))
  if frames is none {
    @open_activities[@activities_begun] = Instance { actor, index }
  }

  @pause(place, index, frames.map(finish_in) else :held_open, at + 1)
}

fn Kernel.mark_done(edit self, number: Int) -> Bool {
  owner = @open_activities.swap_remove(number) else return false
  place = @place_of(owner.actor) else panic("a clone's activities end before it's deleted")
  @members[place].tasks[owner.index].state = :finishing
  true
}

// Takes a task out of its line or its activity, just before it's stopped or restarted.
fn Kernel.cut_short(
  edit self,
  story: Story<Action, Condition, Question>,
  place: Size,
  index: Size,
) {
  if @members[place].tasks[index].state is :queued(line, ticket) {
    _ = @queues[line.index].waiting.swap_remove(ticket)
    @members[place].tasks[index].state = :ready
  } else {
    @end_activity(story, place, index, :cut_short)
  }
}

fn Kernel.end_activity(
  edit self,
  story: Story<Action, Condition, Question>,
  place: Size,
  index: Size,
  outcome: Outcome,
) {
  actor = @members[place].actor
  edit task = @members[place].tasks[index]
  activity = story.routines(actor)[index].activity_at(task.at - 1)
  number = @under_way.swap_remove(Instance { actor, index }) else panic("it has no activity")
  if task.state is :held_open { _ = @open_activities.swap_remove(number) }
  task.state = :ready
  if activity.line is some(line) { @queues[line.index].user = none }
  if outcome is :cut_short { @cut_scripts[number] = index }
  @events.push(match outcome {
    :finished => :finished(actor, activity.action, number)
    :cut_short => :cut_short(actor, activity.action, number)
  })
}

// Each call between two frames cuts activities short in turn order. But the next frame reports them
// all at one moment, so they have to be in turn order across the calls too.
fn Kernel.sort_cuts(edit self) { @events.sort_by(event => turn_order(event, @cut_scripts)) }

// A clone's deletion comes after all of its scripts.
fn turn_order<Action: Owned + Copy>(
  event: Event<Action>,
  cut_scripts: Map<Int, Size>,
) -> (Int, u32, Int) {
  match event {
    :cut_short(actor, _, number) => {
      index = cut_scripts.get(number) else panic("each cut notes its script")
      (actor.clone_number, actor.character.index, index)
    }
    :deleted(clone) => (clone.clone_number, clone.character.index, Int.max_value())
    else => panic("nothing else happens between frames")
  }
}
