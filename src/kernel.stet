// The scheduler's state. The kernel's methods, here and in the other parts, are passed the story,
// so that they can read a script's code while they change the tasks.

part of turns

type Kernel<Action: Owned + Copy, Condition: Owned + Copy, Question: Owned + Copy> {
  // The first `cast_size` members are on stage, in the order of their turns. The rest are the pool.
  members: List<Member>,
  cast_size: Size,
  pass_limits: PassLimits,
  passes_in_round: Size = 0,
  // These two include those of the stages that this one follows, which are `inherited`.
  clones_made: Int,
  activities_begun: Int,
  inherited: ProofOnly<LastNumbers>,
  // The activities' numbers are kept out of the tasks, since larger tasks would slow every story.
  under_way: Map<Instance, Int> = Map(),
  open_activities: Map<Int, Instance> = Map(),  // These are waiting for `mark_done`, by number.
  epoch: Int = 0,  // This goes up when a round begins, and at each `stop_all`.
  has_deletions: Bool = false,  // Some member on stage is marked as deleted.
  channels: List<Channel>,  // There's one for each message.
  queues: List<Queue>,  // There's one for each line.
  is_in_frame: Bool = false,
  // In a frame, these are its events so far. Between frames, they're what the next one opens with.
  events: List<Event<Action>> = [],
  // Each activity that's been cut short since the last frame is here, with the index of its script.
  cut_scripts: Map<Int, Size> = Map(),
  // These are the earlier frames' events.
  reported: ProofOnly<List<Event<Action>>> = proof_only([]),
}

// The highest numbers that have been given out, or 0 if none has.
type LastNumbers { clone: Int = 0, activity: Int = 0 }

// An actor has exactly one task for each of its scripts, at the script's index, so there's nowhere
// to keep a second running instance. A member from the pool has enough for any character, and the
// tasks that it doesn't need never run.
type Member { actor: Actor, is_deleted: Bool = false, tasks: List<Task>, counters: List<Size> }

type Task {
  state: State = :not_started,
  at: Size = 0,       // This is the position of the next op.
  restarts: Int = 0,  // These are the times in a row that its message has sent it back to the top.
  // It wasn't running when its message started it.
  had_ended: ProofOnly<Bool> = proof_only(false),
}

// One actor's instance of one script.
type Instance { actor: Actor, index: Size }

type State =
  | not_started
  | finished
  | stopped
  // `stop_other_scripts` stopped it in this epoch. Until the next one, its message restarts it.
  | interrupted(Int)
  | starting  // It's ready, and hasn't had a turn yet.
  | ready
  | out_of_time             // It's ready, but a pass limit or its share ended its last turn.
  | watching                // It's at a `wait_until`, and the last answer was no.
  | sleeping(Size)          // It sits out this many more rounds, which is at least 1.
  | awaiting(Message, Int)  // It goes on when this delivery of the message is done.
  | queued(Line, Int)       // It waits in the line with this ticket.
  // These three are in an activity.
  | timed(Size)             // It sits out this many more rounds, which is at least 1.
  | held_open               // The program hasn't marked it as done.
  | finishing               // It's ready, and its next turn opens by finishing the activity.

fn Task.is_running(self) -> Bool {
  @state is not (:not_started | :finished | :stopped | :interrupted(_))
}

// The task's next turn is this many rounds after the current one, and at least 1.
fn wake_in(rounds: Size) -> State {
  if rounds > 1 { :sleeping(rounds - 1) } else { :ready }
}

fn one_more(count: Int) -> Int { count.checked_add(1) else out_of_numbers() }

fn Member.new(index: u32, task_count: Size, counter_count: Size) -> Member {
  Member {
    actor: Character { index }.original(),
    tasks: List.filled(task_count, Task {}),
    counters: List.filled(counter_count, Size(0)),
  }
}

fn Kernel.new(
  story: Story<Action, Condition, Question>,
  max_clones: Size,
  pass_limits: PassLimits,
  inherited: LastNumbers,
) -> Kernel<Action, Condition, Question> {
  proved require inherited.clone >= 0, inherited.activity >= 0
  claim result.is_sound(story) and result.is_settled()
  claim result.members.size == story.roles.size + max_clones

  var members = List<Member>(), most_tasks: Size = 0, most_counters: Size = 0
  for index, role in story.roles {
    members.push(Member(u32(index), role.routines.size, role.counter_count))
    most_tasks = max(most_tasks, role.routines.size)
    most_counters = max(most_counters, role.counter_count)
  }

  // A member of the pool gets its real actor when it's used.
  for _ in 0..max_clones { members.push(Member(0, most_tasks, most_counters)) }

  channels = List.filled(story.message_names.size, Channel {})
  queues = List.filled(story.line_names.size, Queue {})
  Kernel {
    members,
    cast_size: story.roles.size,
    pass_limits,
    clones_made: inherited.clone,
    activities_begun: inherited.activity,
    inherited: proof_only(inherited),
    channels,
    queues,
  }
}

fn Kernel.last_numbers(self) -> LastNumbers {
  LastNumbers { clone: @clones_made, activity: @activities_begun }
}

fn Kernel.cast(self) -> [Member] {
  proved require @cast_size <= @members.size

  @members[..@cast_size]
}

// The characters go first, in the order that they were added, and then the clones, oldest first.
fn Actor.turn_order(self) -> (Int, u32) { (@clone_number, @character.index) }

// Between rounds the cast is sorted, so this is a binary search.
fn Kernel.place_of(self, actor: Actor) -> Size? {
  proved require @cast_size <= @members.size

  place = @cast().partition_point(other => other.actor.turn_order() < actor.turn_order())
  member = try @cast().get(place)
  if member.actor == actor { place } else { none }
}

fn Kernel.is_running(self) -> Bool {
  proved require @cast_size <= @members.size

  not @events.is_empty() or @cast().any(member => member.tasks.any(task => task.is_running()))
}

fn Kernel.start(edit self, story: Story<Action, Condition, Question>) {
  proved require @is_sound(story), every member in @members { member.is_idle() }
  claim @is_sound(story) and @members.size == old @members.size
  claim every place in 0..story.roles.size { @members[place].is_new(story, :started) }

  for place in 0..story.roles.size {
    original = @members[place].actor
    @members[place].become(story, original, :started)
  }
}

// Starts the actor's scripts that have this trigger, and forgets whatever the member did before.
fn Member.become<Action: Owned + Copy, Condition: Owned + Copy, Question: Owned + Copy>(
  edit self,
  story: Story<Action, Condition, Question>,
  actor: Actor,
  trigger: Trigger,
) {
  proved require @is_idle(), story.has_character(actor.character), trigger is :started | :cloned
  proved require story.roles[actor.character.index].routines.size <= @tasks.size
  claim @actor == actor and not @is_deleted and @is_new(story, trigger)
  claim @tasks.size == old @tasks.size and @counters.size == old @counters.size
  claim every index, task in @tasks {
    if task.is_running() {
      story.has_instance(actor, index) and task.state is :starting and task.at == 0
    }
  }

  claim every message in 0..story.message_names.size {
    @listener_count(story, message) == 0 and (old self).listener_count(story, message) == 0
  }

  @actor = actor
  @is_deleted = false
  for index, routine in story.routines(actor) {
    @tasks[index] = if routine.trigger == trigger { Task { state: :starting } } else { Task {} }
  }
}
