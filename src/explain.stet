// Says what a script is doing, and why, in words that a child can read. The words are only put
// together when they're asked for, so they cost a frame nothing.

part of turns

pub type Status =
  | not_started
  | finished
  | stopped
  | ready           // It takes a turn in the next frame.
  | sleeping(Size)  // It sits out this many more frames.
  | waiting_for_condition
  | waiting_for_listeners(Message)
  | in_timed_activity(Size)  // It sits out this many more frames.
  | in_open_activity
  | in_line(Line, Size)  // This is its number in the line, counting from 1.
  // A pass limit or its share ended its last turn. It takes another in the next frame.
  | out_of_time

pub data Explanation {
  actor: Actor,
  script: ScriptId,
  status: Status,
  // How many times in a row it has started over without finishing. It's 0 unless the script is
  // running.
  restarts: Int,
  text: Text,
}

// One restart is ordinary. From this many in a row, a script counts as one that keeps starting
// over.
const notable_restarts = 2

// A waiting broadcaster is told once its message has arrived this many more times.
const notable_arrivals = 2

// A sentence names this many listeners, and counts the rest.
const named_listeners = 3

// Explains every script that's in the middle of a wait, has run out of time or keeps starting over,
// in turn order.
pub fn Stage.explanations<Action, Condition: Shown, Question>(self) -> List<Explanation> {
  claim never panics

  var found = List<Explanation>(), groups = Map<u32, Text>()
  for member in @kernel.cast() {
    for index in 0..@story.routines(member.actor).size {
      task = member.tasks[index]
      if task.is_running() and (@status(task) is not :ready or task.restarts >= notable_restarts) {
        found.push(@describe_task(member, index, edit groups))
      }
    }
  }

  found
}

// Explains any one script, even if it isn't running. Returns none if the actor is a deleted clone,
// or if the script was added to the story after this stage was made.
pub fn Stage.explain<Action, Condition: Shown, Question>(
  self,
  actor: Actor,
  script: ScriptId,
) -> Explanation? {
  require script.character == actor.character, "the script belongs to another character"
  claim never panics
  claim (result is not none)
    == (@story.has_script(script) and @kernel.cast().any(member => member.actor == actor))

  if not @story.has_script(script) { return none }
  place = try @kernel.place_of(actor)
  var groups = Map<u32, Text>()
  @describe_task(@kernel.members[place], script.index, edit groups)
}

// The name that explanations use, such as "Cat" or "Cat clone 3". The clone may have been deleted.
pub fn Stage.name_of(self, actor: Actor) -> Text {
  role = @story.roles.get(actor.character.index) else panic("the character isn't on this stage")
  if actor.is_clone() { "{role.name} clone {actor.clone_number}" } else { role.name }
}

fn Stage.status(self, task: Task) -> Status {
  proved require task.state is not :awaiting(message, _) or @story.has_message(message)
  proved require task.state is not :queued(line, _) or line.index < @story.line_names.size

  match task.state {
    :not_started => :not_started
    :finished => :finished
    :stopped | :interrupted(_) => :stopped
    :starting | :ready | :finishing => :ready
    :out_of_time => :out_of_time
    :timed(frames) => :in_timed_activity(frames)
    :sleeping(frames) => :sleeping(frames)
    :held_open => :in_open_activity
    :queued(line, ticket) => {
      queue = @kernel.queues[line.index]
      if queue.called == ticket { :ready } else { :in_line(line, queue.position(ticket)) }
    }
    :watching => :waiting_for_condition
    :awaiting(message, delivery) => {
      if @kernel.channels[message.index].done < delivery {
        :waiting_for_listeners(message)
      } else {
        :ready
      }
    }
  }
}

// Hundreds of clones may wait for the same listeners, so `groups` keeps the words for each message.
fn Stage.describe_task<Action, Condition: Shown, Question>(
  self,
  member: Member,
  index: Size,
  edit groups: Map<u32, Text>,
) -> Explanation {
  proved require @kernel.cast().has(member), @story.has_instance(member.actor, index)

  actor = member.actor
  task = member.tasks[index]
  routine = @story.routines(actor)[index]
  status = @status(task)
  doing: Text = match status {
    :not_started => @why_not_started(actor, routine.trigger)
    :finished => "has finished"
    :stopped => "was stopped"
    :ready => "takes a turn in the next frame"
    :sleeping(frames) => "is waiting for {more_frames(frames)}"
    :waiting_for_condition => {
      :wait_until(condition) =
        routine.ops[task.at] else panic("a task only watches at a wait_until")
      "is waiting until {condition}"
    }
    :waiting_for_listeners(message) => {
      group = groups.get_or_insert_by(message.index, () => @listeners_in_words(message))
      "broadcast {@quoted(message)} and is waiting for {group} to finish"
    }
    :in_timed_activity(frames) => {
      label = routine.activity_at(task.at - 1).label[..]
      "is waiting {more_frames(frames)} for \"{label}\" to finish"
    }
    :in_open_activity => "is waiting for \"{routine.activity_at(task.at - 1).label}\" to finish"
    :in_line(line, position) => @place_in_line(line, position)
    :out_of_time => "ran out of time in an all-at-once loop, and goes on in the next frame"
  }

  var text = "{@script_in_words(Instance { actor, index })} {doing}."
  restarts = if task.is_running() { task.restarts } else { 0 }
  if restarts > 0 and routine.trigger is :heard(message) {
    text.add(" {@why_restarted(message, restarts)}")
  }

  if status is :waiting_for_listeners(_) and task.state is :awaiting(message, delivery) {
    arrivals = @kernel.channels[message.index].delivered - delivery
    if arrivals >= notable_arrivals { text.add(" {@why_held_up(message, arrivals)}") }
  }

  script = ScriptId { character: actor.character, index: u32(index) }
  Explanation { actor, script, status, restarts, text }
}

fn more_frames(frames: Size) -> Text { frames.with_noun("more frame", "more frames") }

fn Stage.place_in_line(self, line: Line, position: Size) -> Text {
  proved require line.index < @story.line_names.size

  place = "is number {position.with_commas()} in line for \"{@story.line_names[line.index]}\""
  user = @kernel.queues[line.index].user else return place
  "{place}, which {@script_in_words(user)} is using"
}

fn Stage.why_not_started(self, actor: Actor, trigger: Trigger) -> Text {
  proved require trigger is not :heard(message) or @story.has_message(message)

  match trigger {
    :started if actor.is_clone() => "only runs for the original"
    :started => "is waiting for the story to start"
    :cloned => "only runs for clones"
    :heard(message) => "is waiting to hear {@quoted(message)}"
  }
}

// Every delivery reaches every listener, so the message's last sender is the one that restarted it.
fn Stage.why_restarted(self, message: Message, restarts: Int) -> Text {
  proved require @story.has_message(message)

  "It has started over {restarts.with_noun("time", "times")} without finishing, because each "
    + "{@quoted(message)} sends it back to the top. The last one came from {@last_sender(message)}."
}

fn Stage.why_held_up(self, message: Message, arrivals: Int) -> Text {
  proved require @story.has_message(message)

  "While it has been waiting, {@quoted(message)} has arrived {arrivals} more times and started the "
    + "listeners again. The last one came from {@last_sender(message)}."
}

fn Stage.last_sender(self, message: Message) -> Text {
  proved require @story.has_message(message)

  sender = @kernel.channels[message.index].last_sender else return "outside the story"
  @script_in_words(sender)
}

// Names the first few of a message's running listeners, and counts the rest.
fn Stage.listeners_in_words(self, message: Message) -> Text {
  proved require @kernel.has_running_listener(@story, message.index)

  proof count_tells_if_any_runs(@kernel, @story)
  count = @kernel.channels[message.index].running_listeners
  var names = @first_listener_names(message, min(count, named_listeners))
  if count > names.size {
    names.push((count - names.size).with_noun("more script", "more scripts"))
  }

  last = names.pop() else panic("a delivery is done once none of its listeners is running")
  if names.is_empty() { last } else { "{names.join(", ")} and {last}" }
}

// Names a message's running listeners in turn order, and looks no further once it has enough.
fn Stage.first_listener_names(self, message: Message, wanted: Int) -> List<Text> {
  var names = List<Text>()
  for member in @kernel.cast() {
    for index, routine in @story.routines(member.actor) {
      task = member.tasks[index]
      if routine.trigger != :heard(message) or not task.is_running() { continue }
      names.push(@script_in_words(Instance { actor: member.actor, index }) + routine.warning(task))
      if names.size == wanted { return names }
    }
  }

  names
}

// Points out a listener that may never finish.
fn Routine.warning(self, task: Task) -> Text {
  proved require task.at <= @ops.size

  if @is_in_forever(task.at) { return " (which is in a forever loop)" }
  if task.restarts < notable_restarts { return "" }
  " (which has started over {task.restarts} times)"
}

fn Routine.is_in_forever(self, at: Size) -> Bool {
  proved require at <= @ops.size

  for distance, op in @ops[at..] {
    if op is :end_forever(back, _) and back >= distance { return true }
  }

  false
}

// Names a script and its actor, as in Cat's "dance".
fn Stage.script_in_words(self, instance: Instance) -> Text {
  proved require @story.has_instance(instance.actor, instance.index)

  routine = @story.routines(instance.actor)[instance.index]
  "{@name_of(instance.actor)}'s \"{routine.name}\""
}

fn Stage.quoted(self, message: Message) -> Text {
  proved require @story.has_message(message)

  "\"{@story.message_names[message.index]}\""
}
