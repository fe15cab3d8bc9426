// The scheduler. Its methods are passed the story, so that they can read a script's code while they
// change the tasks.

part of turns

type Kernel<Action: Owned + Copy> {
  members: List<Member>,  // These are in the order of their turns.
  events: List<Event<Action>> = [],
}

// An actor has exactly one task for each of its scripts, at the script's index, so there's nowhere
// to keep a second running instance.
type Member { actor: Actor, tasks: List<Task>, counters: List<Size> }

// `at` is the position of the next op.
type Task { state: State = :not_started, at: Size = 0 }

type State =
  | not_started
  | finished
  | stopped
  | ready
  | sleeping(Size)  // It sits out this many more rounds, which is at least 1.

fn Task.is_running(self) -> Bool { @state is not (:not_started | :finished | :stopped) }

fn sleep_for(rounds: Int) -> State {
  if rounds > 0 { :sleeping(rounds) } else { :ready }
}

fn Kernel.new(story: Story<Action>) -> Kernel<Action> {
  var members = List<Member>()
  for index, role in story.roles {
    members.push(Member {
      actor: Character { index: u32(index) }.original(),
      tasks: List.filled(role.routines.size, Task {}),
      counters: List.filled(role.counter_count, Size(0)),
    })
  }

  Kernel { members }
}

fn Kernel.is_running(self) -> Bool {
  @members.any(member => member.tasks.any(task => task.is_running()))
}

fn Kernel.take_events(edit self) -> List<Event<Action>> {
  events = replace(edit @events, [])
  @events.reserve(events.size)  // The next frame is likely to be as busy as this one.
  events
}

fn Kernel.start(edit self, story: Story<Action>) {
  for edit member in @members {
    for index, routine in story.routines(member.actor) {
      if routine.trigger is :started { member.tasks[index] = Task { state: :ready } }
    }
  }
}

fn Kernel.stop_all(edit self, _story: Story<Action>) {
  for edit member in @members {
    for edit task in member.tasks {
      if task.is_running() { task.state = :stopped }
    }
  }
}

fn Kernel.play_round(edit self, story: Story<Action>) {
  for place in 0..@members.size {
    for index in 0..story.routines(@members[place].actor).size {
      edit task = @members[place].tasks[index]
      match task.state {
        :not_started | :finished | :stopped => continue
        :sleeping(rounds) => {
          task.state = sleep_for(rounds - 1)
          continue
        }
        :ready => {}
      }

      @take_turn(story, place, index)
    }
  }
}

// Runs a task until it waits, reaches the end of a loop or ends.
fn Kernel.take_turn(edit self, story: Story<Action>, place: Size, index: Size) {
  actor = @members[place].actor
  routine = story.routines(actor)[index]
  var at = @members[place].tasks[index].at
  while at < routine.ops.size {
    match routine.ops[at] {
      :act(action) => @events.push(:acted(actor, action))
      :wait(frames) => return @pause(place, index, sleep_for(frames - 1), at + 1)
      :begin_repeat(repeat) => {
        @members[place].counters[routine.first_counter + repeat.counter] = repeat.times
      }
      :end_repeat(repeat) => {
        edit passes_left = @members[place].counters[routine.first_counter + repeat.counter]
        passes_left -= 1
        next = if passes_left > 0 { at - repeat.body_size } else { at + 1 }
        return @pause(place, index, :ready, next)
      }
      :end_forever(body_size) => return @pause(place, index, :ready, at - body_size)
    }

    at += 1
  }

  @members[place].tasks[index].state = :finished
}

fn Kernel.pause(edit self, place: Size, index: Size, state: State, at: Size) {
  edit task = @members[place].tasks[index]
  task.state = state
  task.at = at
}
