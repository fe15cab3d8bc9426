// Rules that the events of any story have to keep. No check here plays the model, so they would
// catch a mistake that it shares with the package.

import ./model { Happening, Who }
import ./story_writer { character_count }

// If a script ran twice in a round, or out of its order, the
// numbers of the frame's actions wouldn't keep rising. A loop that runs at once repeats its
// numbers, so this is for stories without one.
pub fn expect_one_turn_each_in_order(events: [Happening]) {
  var last = (0, 0)
  for event in events {
    :acted(who, action) = event else continue
    expect last < (who.clone, action)
    last = (who.clone, action)
  }
}

// Only an actor that's on stage does anything, and no number is used twice.
pub fn expect_no_ghosts(history: [Happening], max_clones: Int) {
  var alive = Set<Int>(), newest = 0
  for event in history {
    match event {
      :acted(who, _) | :clone_refused(who) => expect who.clone == 0 or alive.has(who.clone)
      :begun(who, _, _, _) | :finished(who, _, _) | :cut_short(who, _, _) => {
        expect who.clone == 0 or alive.has(who.clone)
      }
      :cloned(parent, child) => {
        expect parent.clone == 0 or alive.has(parent.clone)
        expect child.clone > newest and alive.size < max_clones
        newest = child.clone
        alive.add(child.clone)
      }
      :deleted(who) => expect alive.swap_remove(who.clone)
    }
  }
}

// Activities are numbered as they begin, and each one ends once, under the same
// actor and action. The history has to end with everything stopped.
pub fn expect_one_ending_each(history: [Happening]) {
  var under_way = Map<Int, (Who, Int)>(), newest = 0
  for event in history {
    if event is :begun(who, action, number, _) {
      expect number == newest + 1
      newest = number
      under_way[number] = (who, action)
    } else if event is :finished(who, action, number) | :cut_short(who, action, number) {
      expect under_way.swap_remove(number) == (who, action)
    }
  }

  expect under_way.is_empty()
}

// A program that has drawn these events shows no activity, and just the clones that
// are on stage.
pub fn expect_nothing_left_over(history: [Happening], on_stage: [Who]) {
  var activities = Set<Int>(), clones = List<Who>()
  for event in history {
    match event {
      :begun(_, _, number, _) => activities.add(number)
      :finished(_, _, number) | :cut_short(_, _, number) => _ = activities.swap_remove(number)
      :cloned(_, child) => clones.push(child)
      :deleted(who) => clones.retain(clone => clone != who)
      :acted(_, _) | :clone_refused(_) => {}
    }
  }

  expect activities.is_empty()
  expect clones == on_stage[character_count..]
}
