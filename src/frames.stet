// Where a frame's events begin and end. A call between two frames can cut activities short and
// delete clones, but returns no events. So those endings wait, and the next frame opens with them.

part of turns

// Each call between two frames makes its endings in turn order. But they're all reported at one
// moment, so they have to be in turn order across the calls too.
fn Kernel.open_frame(edit self) {
  proved require not @is_in_frame, @can_order_endings()
  proved require @has_no_ghosts(), @ends_each_activity_once()
  proved require @has_new_numbers(), @accounts_for_clones()
  claim @is_in_frame and @has_no_ghosts() and @ends_each_activity_once()
  claim @has_new_numbers() and @accounts_for_clones()

  @is_in_frame = true
  if @cut_scripts.is_empty() { return }  // Any deletions were all made by one call.
  @events.sort_by(ending => order_of_ending(ending, @cut_scripts))
  @cut_scripts.clear()
}

// A clone's deletion comes after the cuts in all of its scripts.
fn order_of_ending<Action: Owned + Copy>(
  ending: Event<Action>,
  cut_scripts: Map<Int, Size>,
) -> ((Int, u32), Int) {
  match ending {
    :cut_short(actor, _, number) => {
      index = cut_scripts.get(number) else panic("each cut between frames notes its script")
      (actor.turn_order(), index)
    }
    :deleted(clone) => (clone.turn_order(), Int.max_value())
    else => panic("nothing else happens between frames")
  }
}

// Returns the frame's events.
fn Kernel.close_frame(edit self) -> List<Event<Action>> {
  @is_in_frame = false
  @reported = proof_only(@reported + @events)
  events = replace(edit @events, [])
  @events.reserve(events.size)  // The next frame is likely to be as busy as this one.
  events
}
