// Scripts, which are compiled to flat code as they're built.

part of turns

// A list of blocks. Each call adds one to the end and returns the longer script, so calls chain. A
// script can also be the body of a loop, or a piece of another script.
pub type Script<Action: Owned + Copy, Condition: Owned + Copy = NoCondition, Question: Owned + Copy = NoQuestion> {
  ops: List<Op<Action, Condition, Question>>,
  // How deeply its `repeat` loops nest, which is how many counters a running copy needs.
  depth: Size,
}
  claim is_valid_code(@ops, @depth) and @depth <= @ops.size

// Jumps are relative, and loops number their counters from the inside out, so code can be moved
// into another script unchanged. An op that jumps back ends the turn, unless its loop runs at
// once and the turn is within its `PassLimits`. That's what keeps an endless loop from holding up
// the others.
type Op<Action: Owned + Copy, Condition: Owned + Copy, Question: Owned + Copy> =
  | act(Action)
  | wait(Size)
  | wait_asked(Question)
  | activity(Box<Activity<Action, Question>>)  // Without the Box, every op would be larger.
  | begin_repeat(Size, Repeat)
  | begin_repeat_asked(Question, Repeat)
  | end_repeat(Repeat, Pace)
  // This does nothing, but without it a task that's paused just before the loop would be at the
  // same position as one that's between two passes, and an explanation couldn't tell them apart.
  | begin_forever
  // These hold the number of ops to go back by, or to pass over.
  | end_forever(Size, Pace)
  | end_repeat_until(Size, Pace)
  | skip(Size)
  | skip_if(Condition, Size)
  | skip_unless(Condition, Size)
  | wait_until(Condition)
  | broadcast(Message)
  | broadcast_and_wait(Message)
  | clone_myself
  | clone_of(Character)
  | delete_this_clone
  | stop_this_script
  | stop_other_scripts
  | stop_all

type Activity<Action: Owned + Copy, Question: Owned + Copy> {
  action: Action,
  label: Text,
  length: Length<Question>,
  line: Line?,
}

type Length<Question: Owned + Copy> = open | frames(Size) | asked(Question)
type Repeat { counter: Size, body_size: Size }

// An all-at-once block has no op. It sets the pace of the loops inside it, so a task has nothing to
// remember when it waits there, or to forget when it starts over.
type Pace = pass_by_pass | at_once

// Whether it can make its own script wait, or stop it.
fn Op.is_wait_or_stop(self) -> Bool {
  self is :wait(_) | :wait_asked(_) | :wait_until(_) | :activity(_) | :broadcast_and_wait(_)
    or self is :delete_this_clone | :stop_this_script | :stop_all
}

spec fn Op.differs_only_in_pace(self, other: Op<Action, Condition, Question>) -> Bool {
  match other {
    :end_repeat(repeat, _) => self is :end_repeat(same, _) and same == repeat
    :end_forever(back, _) => self is :end_forever(same, _) and same == back
    :end_repeat_until(back, _) => self is :end_repeat_until(same, _) and same == back
    else => identical(self, other)
  }
}

// No jump leaves the code, and no loop uses a counter beyond the first `counter_count`.
spec fn is_valid_code<Action: Owned + Copy, Condition: Owned + Copy, Question: Owned + Copy>(
  ops: [Op<Action, Condition, Question>],
  counter_count: Int,
) -> Bool {
  every at, op in ops {
    match op {
      :begin_repeat(_, repeat) => repeat.counter < counter_count
      :begin_repeat_asked(_, repeat) => {
        repeat.counter < counter_count and at + repeat.body_size + 1 < ops.size
      }
      :end_repeat(repeat, _) => repeat.counter < counter_count and repeat.body_size <= at
      :end_forever(back, _) | :end_repeat_until(back, _) => back <= at
      :skip(count) | :skip_if(_, count) | :skip_unless(_, count) => at + count < ops.size
      else => true
    }
  }
}

pub fn Script.new() -> Script<Action, Condition, Question> { Script { ops: [], depth: 0 } }

// Reports an action to the program that plays the story. The turn goes on.
pub fn Script.act(take self, take action: Action) -> Script<Action, Condition, Question> {
  @add(:act(action))
}

// Ends the turn, and goes on that many frames later. Waiting for 0 frames is like waiting for 1.
pub fn Script.wait(take self, frames: Size) -> Script<Action, Condition, Question> {
  @add(:wait(frames))
}

// Like `wait`, but asks the world for the length each time.
pub fn Script.wait_asked(
  take self,
  take question: Question,
) -> Script<Action, Condition, Question> {
  @add(:wait_asked(question))
}

// Begins an activity that lasts that many frames, and at least 1, and ends the turn. The script
// goes on when it would after a `wait`. Explanations call the activity by its label. If it
// names a line that's in use or has anyone waiting, the script first joins the back and waits.
pub fn Script.timed_activity(
  take self,
  take action: Action,
  label: Str,
  frames: Size,
  line: Line? = none,
) -> Script<Action, Condition, Question> {
  @add(:activity(Box.of(Activity { action, label, length: :frames(frames), line })))
}

// Like `timed_activity`, but asks the world for the length each time that the activity begins,
// which is after any wait in line.
pub fn Script.timed_activity_asked(
  take self,
  take action: Action,
  label: Str,
  take question: Question,
  line: Line? = none,
) -> Script<Action, Condition, Question> {
  @add(:activity(Box.of(Activity { action, label, length: :asked(question), line })))
}

// Begins an activity that lasts until the program calls `Stage.mark_done`, and ends the turn. The
// label and the line are as for `timed_activity`.
pub fn Script.open_activity(
  take self,
  take action: Action,
  label: Str,
  line: Line? = none,
) -> Script<Action, Condition, Question> {
  @add(:activity(Box.of(Activity { action, label, length: :open, line })))
}

// Runs the body that many times. The end of each pass ends the turn.
pub fn Script.repeat(
  take self,
  times: Size,
  take body: Script<Action, Condition, Question>,
) -> Script<Action, Condition, Question> {
  if times == 0 { return self }
  repeat = Repeat { counter: body.depth, body_size: body.ops.size }
  @depth = max(@depth, body.depth + 1)
  @ops.push(:begin_repeat(times, repeat))
  @ops.append(take body.ops)
  @ops.push(:end_repeat(repeat, :pass_by_pass))
  self
}

// Like `repeat`, but asks the world for the count each time that the loop begins.
pub fn Script.repeat_asked(
  take self,
  take question: Question,
  take body: Script<Action, Condition, Question>,
) -> Script<Action, Condition, Question> {
  repeat = Repeat { counter: body.depth, body_size: body.ops.size }
  @depth = max(@depth, body.depth + 1)
  @ops.push(:begin_repeat_asked(question, repeat))
  @ops.append(take body.ops)
  @ops.push(:end_repeat(repeat, :pass_by_pass))
  self
}

// Runs the body until the script is stopped. The end of each pass ends the turn.
pub fn Script.forever(
  take self,
  take body: Script<Action, Condition, Question>,
) -> Script<Action, Condition, Question> {
  body_size = body.ops.size
  @add(:begin_forever).then(body).add(:end_forever(body_size, :pass_by_pass))
}

// Runs the body until the condition holds, which is asked before each pass. The end of each pass
// ends the turn.
pub fn Script.repeat_until(
  take self,
  take condition: Condition,
  take body: Script<Action, Condition, Question>,
) -> Script<Action, Condition, Question> {
  distance = body.ops.size + 1
  @depth = max(@depth, body.depth)
  @ops.push(:skip_if(condition, distance))
  @ops.append(take body.ops)
  @ops.push(:end_repeat_until(distance, :pass_by_pass))
  self
}

// Runs the body without ending the turn after each pass of its loops, however deep they are. Waits
// and activities still end it. So that no loop holds up the other scripts for good, so does each
// pass of a `forever` that has no wait or stop in it, and a pass that reaches the stage's
// `PassLimits`.
pub fn Script.all_at_once(
  take self,
  take body: Script<Action, Condition, Question>,
) -> Script<Action, Condition, Question> {
  // It adds the body's own code, and changes nothing but the pace of the body's loops.
  claim result.ops.size == old @ops.size + old body.ops.size
  claim identical(result.ops[..old @ops.size], old @ops)
  claim every at, op in old body.ops { result.ops[old @ops.size + at].differs_only_in_pace(op) }

  for at in 0..body.ops.size {
    body.ops[at] = match body.ops[at] {
      :end_repeat(repeat, _) => :end_repeat(repeat, :at_once)
      :end_repeat_until(back, _) => :end_repeat_until(back, :at_once)
      // One that has no other way to end its turn keeps its pace, or it would always run to the
      // limit.
      :end_forever(back, _) if body.ops[at - back..at].any(op => op.is_wait_or_stop()) =>
        :end_forever(back, :at_once)
      else => continue
    }
  }

  @then(body)
}

// Asks once a round until the condition holds. If it already does, the turn goes on.
pub fn Script.wait_until(
  take self,
  take condition: Condition,
) -> Script<Action, Condition, Question> {
  @add(:wait_until(condition))
}

pub fn Script.if_then(
  take self,
  take condition: Condition,
  take body: Script<Action, Condition, Question>,
) -> Script<Action, Condition, Question> {
  @depth = max(@depth, body.depth)
  @ops.push(:skip_unless(condition, body.ops.size))
  @ops.append(take body.ops)
  self
}

pub fn Script.if_else(
  take self,
  take condition: Condition,
  take body: Script<Action, Condition, Question>,
  take otherwise: Script<Action, Condition, Question>,
) -> Script<Action, Condition, Question> {
  @depth = max(@depth, max(body.depth, otherwise.depth))
  @ops.push(:skip_unless(condition, body.ops.size + 1))
  @ops.append(take body.ops)
  @ops.push(:skip(otherwise.ops.size))
  @ops.append(take otherwise.ops)
  self
}

// When the round ends, every script that listens for the message starts, or starts over if it's
// still running. The turn goes on.
pub fn Script.broadcast(take self, message: Message) -> Script<Action, Condition, Question> {
  @add(:broadcast(message))
}

// Broadcasts and ends the turn. The script goes on in the frame after all the listeners have
// finished or been stopped. If one starts over, it still has to finish.
pub fn Script.broadcast_and_wait(
  take self,
  message: Message,
) -> Script<Action, Condition, Question> {
  @add(:broadcast_and_wait(message))
}

// Makes a clone of whoever runs this, unless the pool is full. The turn goes on, and the clone's
// `:cloned` scripts start in the next frame.
pub fn Script.clone_myself(take self) -> Script<Action, Condition, Question> { @add(:clone_myself) }

// Like `clone_myself`, but clones a character's original.
pub fn Script.clone_of(take self, character: Character) -> Script<Action, Condition, Question> {
  @add(:clone_of(character))
}

// Stops all of this clone's scripts. Its place in the pool is free from the next frame. An original
// passes over this block.
pub fn Script.delete_this_clone(take self) -> Script<Action, Condition, Question> {
  @add(:delete_this_clone)
}

pub fn Script.stop_this_script(take self) -> Script<Action, Condition, Question> {
  @add(:stop_this_script)
}

// Stops the other running scripts of this original or clone, at once. The turn goes on.
pub fn Script.stop_other_scripts(take self) -> Script<Action, Condition, Question> {
  @add(:stop_other_scripts)
}

// Stops every script at once, deletes every clone, and cancels this round's broadcasts.
pub fn Script.stop_all(take self) -> Script<Action, Condition, Question> { @add(:stop_all) }

// Adds all of another script's blocks, so that a piece can be written once and used in many places.
pub fn Script.then(
  take self,
  take next: Script<Action, Condition, Question>,
) -> Script<Action, Condition, Question> {
  @depth = max(@depth, next.depth)
  @ops.append(take next.ops)
  self
}

fn Script.add(
  take self,
  take op: Op<Action, Condition, Question>,
) -> Script<Action, Condition, Question> {
  proved require is_valid_code(@ops + [op], @depth)

  @ops.push(op)
  self
}
