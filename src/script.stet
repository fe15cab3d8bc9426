// The blocks that scripts are built from. Each is compiled to flat code as it's added.

part of turns

// A list of blocks. Each call adds one to the end and returns the longer script, so calls chain. A
// script can also be the body of a loop, or a piece of another script.
pub type Script<Action: Owned + Copy, Condition: Owned + Copy = NoCondition, Question: Owned + Copy = NoQuestion> {
  code: Code<Action, Condition, Question>,
}
  claim is_valid_code(@code.ops, @code.depth) and @code.depth <= @code.ops.size

pub fn Script.new() -> Script<Action, Condition, Question> { Script { code: Code {} } }

// Reports an action to the program that plays the story. The turn goes on.
pub fn Script.act(take self, take action: Action) -> Script<Action, Condition, Question> {
  @add(:act(action))
}

// Ends the turn, and goes on that many frames later. Waiting for 0 frames is like waiting for 1.
pub fn Script.wait(take self, frames: Size) -> Script<Action, Condition, Question> {
  @add(:wait(frames))
}

// Like `wait`, but asks the world for the length each time.
pub fn Script.wait_asked(
  take self,
  take question: Question,
) -> Script<Action, Condition, Question> {
  @add(:wait_asked(question))
}

// Begins an activity that lasts that many frames, and at least 1, and ends the turn. The script
// goes on when it would after a `wait`. Explanations call the activity by its label. If it
// names a line that's in use or has anyone waiting, the script first joins the back and waits.
pub fn Script.timed_activity(
  take self,
  take action: Action,
  label: Str,
  frames: Size,
  line: Line? = none,
) -> Script<Action, Condition, Question> {
  @add(:activity(Box.of(Activity { action, label, length: :frames(frames), line })))
}

// Like `timed_activity`, but asks the world for the length each time that the activity begins,
// which is after any wait in line.
pub fn Script.timed_activity_asked(
  take self,
  take action: Action,
  label: Str,
  take question: Question,
  line: Line? = none,
) -> Script<Action, Condition, Question> {
  @add(:activity(Box.of(Activity { action, label, length: :asked(question), line })))
}

// Begins an activity that lasts until the program calls `Stage.mark_done`, and ends the turn. The
// label and the line are as for `timed_activity`.
pub fn Script.open_activity(
  take self,
  take action: Action,
  label: Str,
  line: Line? = none,
) -> Script<Action, Condition, Question> {
  @add(:activity(Box.of(Activity { action, label, length: :open, line })))
}

// Runs the body that many times. Outside an `all_at_once`, the end of each pass ends the turn.
pub fn Script.repeat(
  take self,
  times: Size,
  take body: Script<Action, Condition, Question>,
) -> Script<Action, Condition, Question> {
  if times > 0 { @code.append_repeat(:fixed(times), take body.code) }
  self
}

// Like `repeat`, but asks the world for the count each time that the loop begins.
pub fn Script.repeat_asked(
  take self,
  take question: Question,
  take body: Script<Action, Condition, Question>,
) -> Script<Action, Condition, Question> {
  @code.append_repeat(:asked(question), take body.code)
  self
}

// Runs the body until the script is stopped. Outside an `all_at_once`, the end of each pass ends
// the turn.
pub fn Script.forever(
  take self,
  take body: Script<Action, Condition, Question>,
) -> Script<Action, Condition, Question> {
  distance = body.code.size()
  @code.push(:begin_forever)
  @code.append(take body.code)
  @code.push(:end_forever(distance, :pass_by_pass))
  self
}

// Runs the body until the condition holds, which is asked before each pass. Outside an
// `all_at_once`, the end of each pass ends the turn.
pub fn Script.repeat_until(
  take self,
  take condition: Condition,
  take body: Script<Action, Condition, Question>,
) -> Script<Action, Condition, Question> {
  distance = body.code.size() + 1
  @code.push(:skip_if(condition, distance))
  @code.append(take body.code)
  @code.push(:end_repeat_until(distance, :pass_by_pass))
  self
}

// Runs the body without ending the turn after each pass of its loops, however deep they are. Waits
// and activities still end it. So that no loop holds up the other scripts for good, so does each
// pass of a `forever` that has no wait or stop in it, and a pass that reaches the stage's
// `PassLimits`.
pub fn Script.all_at_once(
  take self,
  take body: Script<Action, Condition, Question>,
) -> Script<Action, Condition, Question> {
  // It adds the body's own code, and changes nothing but the pace of the body's loops.
  claim result.code.ops.size == old @code.ops.size + old body.code.ops.size
  claim identical(result.code.ops[..old @code.ops.size], old @code.ops)
  claim every at, op in old body.code.ops {
    result.code.ops[old @code.ops.size + at].differs_only_in_pace(op)
  }

  for at in 0..body.code.ops.size {
    body.code.ops[at] = match body.code.ops[at] {
      :end_repeat(repeat, _) => :end_repeat(repeat, :at_once)
      :end_repeat_until(back, _) => :end_repeat_until(back, :at_once)
      // One that has no other way to end its turn keeps its pace, or it would always run to the
      // limit.
      :end_forever(back, _) if body.code.ops[at - back..at].any(op => op.is_wait_or_stop()) =>
        :end_forever(back, :at_once)
      else => continue
    }
  }

  @then(body)
}

// Asks once a round until the condition holds. If it already does, the turn goes on.
pub fn Script.wait_until(
  take self,
  take condition: Condition,
) -> Script<Action, Condition, Question> {
  @add(:wait_until(condition))
}

pub fn Script.if_then(
  take self,
  take condition: Condition,
  take body: Script<Action, Condition, Question>,
) -> Script<Action, Condition, Question> {
  @code.push(:skip_unless(condition, body.code.size()))
  @code.append(take body.code)
  self
}

pub fn Script.if_else(
  take self,
  take condition: Condition,
  take body: Script<Action, Condition, Question>,
  take otherwise: Script<Action, Condition, Question>,
) -> Script<Action, Condition, Question> {
  @code.push(:skip_unless(condition, body.code.size() + 1))
  @code.append(take body.code)
  @code.push(:skip(otherwise.code.size()))
  @code.append(take otherwise.code)
  self
}

// When the round ends, every script that listens for the message starts, or starts over if it's
// still running. The turn goes on.
pub fn Script.broadcast(take self, message: Message) -> Script<Action, Condition, Question> {
  @add(:broadcast(message))
}

// Broadcasts and ends the turn. The script goes on in the frame after all the listeners have
// finished or been stopped. If one starts over, it still has to finish.
pub fn Script.broadcast_and_wait(
  take self,
  message: Message,
) -> Script<Action, Condition, Question> {
  @add(:broadcast_and_wait(message))
}

// Makes a clone of whoever runs this, unless the pool is full. The turn goes on, and the clone's
// `:cloned` scripts start in the next frame.
pub fn Script.clone_myself(take self) -> Script<Action, Condition, Question> { @add(:clone_myself) }

// Like `clone_myself`, but clones a character's original.
pub fn Script.clone_of(take self, character: Character) -> Script<Action, Condition, Question> {
  @add(:clone_of(character))
}

// Stops all of this clone's scripts. Its place in the pool is free from the next frame. An original
// passes over this block.
pub fn Script.delete_this_clone(take self) -> Script<Action, Condition, Question> {
  @add(:delete_this_clone)
}

pub fn Script.stop_this_script(take self) -> Script<Action, Condition, Question> {
  @add(:stop_this_script)
}

// Stops the other running scripts of this original or clone, at once. The turn goes on.
pub fn Script.stop_other_scripts(take self) -> Script<Action, Condition, Question> {
  @add(:stop_other_scripts)
}

// Stops every script at once, deletes every clone, and cancels this round's broadcasts.
pub fn Script.stop_all(take self) -> Script<Action, Condition, Question> { @add(:stop_all) }

// Adds all of another script's blocks, so that a piece can be written once and used in many places.
pub fn Script.then(
  take self,
  take next: Script<Action, Condition, Question>,
) -> Script<Action, Condition, Question> {
  @code.append(take next.code)
  self
}

// Adds a block that's a single op.
fn Script.add(
  take self,
  take op: Op<Action, Condition, Question>,
) -> Script<Action, Condition, Question> {
  proved require is_valid_code(@code.ops + [op], @code.depth)

  @code.push(op)
  self
}
