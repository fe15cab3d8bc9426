// The pool of clones, which are made from its members and go back to it when they're deleted.

part of turns

fn Kernel.make_clone(edit self, story: Story<Action, Condition, Question>, parent: Actor) {
  proved require @is_sound(story), @is_in_frame
  proved require story.has_character(parent.character), not @is_gone(parent)
  claim @is_sound(story) and @only_stops_in(old self, 0, 0, :stopped)

  // A clone is only refused if the pool is used up.
  claim @cast_size == min(old @cast_size + 1, @members.size)

  if @cast_size == @members.size { return @events.push(:clone_refused(parent)) }

  @clones_made = one_more(@clones_made)
  clone = Actor { character: parent.character, clone_number: @clones_made }
  @members[@cast_size].become(story, clone, :cloned)
  @events.push(:cloned(parent, clone))
  @cast_size += 1
}

// The clone keeps its place until the round ends, so that nobody moves while the round goes by.
fn Kernel.delete_clone(edit self, story: Story<Action, Condition, Question>, place: Size) {
  proved require @is_sound(story), story.roles.size <= place < @cast_size
  claim @is_sound(story) and @only_stops_in(old self, place, place + 1, :stopped)

  if @members[place].is_deleted { return }
  @stop_member(story, place)
  @members[place].is_deleted = true
  @has_deletions = true
  @events.push(:deleted(@members[place].actor))
}

// Moves the deleted clones back to the pool, and keeps the others in order.
fn Kernel.recycle_clones(edit self, story: Story<Action, Condition, Question>) {
  proved require @is_sound(story)
  claim @is_sound(story) and @members.size == old @members.size
  claim identical(@members[..@cast_size], (old self).survivors())

  var kept: Size = 0
  for place in 0..@cast_size {
    invariant identical(
      @members[..kept],
      (old @members)[..place].filter(member => not member.is_deleted),
    )
    invariant every later in place..@members.size {
      identical(@members[later], (old @members)[later])
    }

    invariant @is_sound(story) and min(place, story.roles.size) <= kept <= place
    invariant every earlier in 0..place { @members[earlier].is_deleted == (earlier >= kept) }

    if @members[place].is_deleted { continue }
    if kept < place { @members.swap(kept, place) }
    kept += 1
  }

  @cast_size = kept
  @has_deletions = false
}
