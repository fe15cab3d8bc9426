// When the end of a loop's pass ends the turn.

part of turns

// A `repeat` is counted. A `forever` or a `repeat_until` isn't.
type LoopKind = counted | uncounted

// A frame's steps are its events and its loops' passes.
type Steps = Int where 0 <= it <= 2 * Size.largest()

// A turn that's under way. It began when the frame had had `steps_before`, and its loops have made
// `passes` between them.
type Turn { steps_before: Steps, passes: Int = 0 }

type AfterPass = goes_on | turn_ends

// Counts a pass that has just ended. If that ends the turn, it pauses the task, which goes on from
// `at` in the next frame. Returning the state for the caller to pause in makes every turn slower.
inline fn Kernel.end_pass(
  edit self,
  story: Story<Action, Condition, Question>,
  place: Size,
  index: Size,
  at: Size,
  edit turn: Turn,
  kind: LoopKind,
  pace: Pace,
) -> AfterPass {
  proved require @is_sound(story), @is_between_blocks(place, index)
  proved require at <= story.routines(@members[place].actor)[index].ops.size
  proved require turn.passes <= @pass_limits.any_loop
  claim @is_sound(story) and @only_changes(old self, place, index)
  claim @events.size == old @events.size

  turn.passes += 1
  steps = @count_pass(story)
  if pace is :pass_by_pass {
    @pause(story, place, index, :ready, at)
    return :turn_ends
  }

  most_passes = match kind {
    :counted => @pass_limits.any_loop
    :uncounted => min(@pass_limits.uncounted, @pass_limits.any_loop)
  }

  share = max((@pass_limits.allowance - turn.steps_before) / 2, @pass_limits.least_share)
  if turn.passes < most_passes and steps - turn.steps_before < share { return :goes_on }
  @pause(story, place, index, :out_of_time, at)
  :turn_ends
}

// Returns the frame's steps, including this pass. It's a call of its own so that `take_turn` can
// make a claim about each pass without relying on `end_pass`.
inline fn Kernel.count_pass(edit self, story: Story<Action, Condition, Question>) -> Steps {
  proved require @is_sound(story)
  claim @is_sound(story)
  claim @passes_in_round == old @passes_in_round + 1 and result == @events.size + @passes_in_round

  @passes_in_round = Size.of(@passes_in_round + 1) else out_of_numbers()
  @steps()
}

fn Kernel.steps(self) -> Steps { @events.size + @passes_in_round }
