// Activities, which take time. A script that's in one is paused just past its block.

part of turns

type Outcome = finished | cut_short

fn Task.is_in_activity(self) -> Bool { @activity != 0 }

fn Routine.activity_at(self, at: Int) -> read Activity<Action> {
  some(:activity(activity)) = @ops.get(at) else panic("the task isn't at an activity's block")
  activity
}

fn Kernel.begin_activity(
  edit self,
  place: Size,
  index: Size,
  activity: Activity<Action>,
  at: Size,
) {
  actor = @members[place].actor
  @activities_begun = one_more(@activities_begun)
  @members[place].tasks[index].activity = @activities_begun
  frames: Size? = match activity.length {
    :open => none
    :frames(count) => max(count, 1)
  }

  @events.push(:begun(actor, activity.action, @activities_begun, frames))
  if frames is none {
    @open_activities[@activities_begun] = Instance { actor, index }
  }

  @pause(place, index, frames.map(wake_in) else :held_open, at + 1)
}

fn Kernel.mark_done(edit self, number: Int) -> Bool {
  owner = @open_activities.swap_remove(number) else return false
  place = @place_of(owner.actor) else panic("a clone's activities end before it's deleted")
  @members[place].tasks[owner.index].state = :ready
  true
}

// This comes before a task is stopped or restarted, whatever it's doing.
fn Kernel.cut_short(edit self, story: Story<Action, Condition>, place: Size, index: Size) {
  if @members[place].tasks[index].is_in_activity() {
    @end_activity(story, place, index, :cut_short)
  }
}

fn Kernel.end_activity(
  edit self,
  story: Story<Action, Condition>,
  place: Size,
  index: Size,
  outcome: Outcome,
) {
  actor = @members[place].actor
  edit task = @members[place].tasks[index]
  activity = story.routines(actor)[index].activity_at(task.at - 1)
  number = replace(edit task.activity, 0)
  if task.state is :held_open { _ = @open_activities.swap_remove(number) }
  if outcome is :cut_short { @cut_scripts[number] = index }
  @events.push(match outcome {
    :finished => :finished(actor, activity.action, number)
    :cut_short => :cut_short(actor, activity.action, number)
  })
}

// Each call between two frames cuts activities short in turn order. But the next frame reports them
// all at one moment, so they have to be in turn order across the calls too.
fn Kernel.sort_cuts(edit self) { @events.sort_by(event => turn_order(event, @cut_scripts)) }

// A clone's deletion comes after all of its scripts.
fn turn_order<Action: Owned + Copy>(
  event: Event<Action>,
  cut_scripts: Map<Int, Size>,
) -> (Int, u32, Int) {
  match event {
    :cut_short(actor, _, number) => {
      index = cut_scripts.get(number) else panic("each cut notes its script")
      (actor.clone_number, actor.character.index, index)
    }
    :deleted(clone) => (clone.clone_number, clone.character.index, Int.max_value())
    else => panic("nothing else happens between frames")
  }
}
