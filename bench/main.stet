// Times busy stories, from the size of a code club's to far beyond it.

import turns

type Script = turns.Script<Int>

// Each character has eight scripts. Its clones walk, dance when they're called, and are replaced.
fn busy_story(characters: Size) -> turns.Story<Int> {
  var story = turns.Story<Int>.new()
  dance = story.message("dance")
  tick = story.message("tick")
  quiet = story.message("quiet")
  walk = Script().repeat(10, Script().act(1).act(2))
  for index in 0..characters {
    who = story.add_character("Sprite {index}")
    _ = story.add_script(who, "walk", :started, Script().forever(walk))
    _ = story.add_script(who, "spawn", :started, Script().forever(Script().clone_myself()))
    _ = story.add_script(who, "tick", :started, Script().forever(Script().broadcast(tick).wait(3)))
    _ = story.add_script(who, "live", :cloned, Script().repeat(5, walk).delete_this_clone())
    _ = story.add_script(who, "call", :cloned, Script().forever(Script().broadcast_and_wait(dance)))
    _ = story.add_script(who, "dance", :heard(dance), Script().repeat(4, Script().act(3).wait(2)))
    _ = story.add_script(who, "blink", :heard(tick), Script().act(4).wait(9))
    _ = story.add_script(who, "rest", :heard(quiet), Script().act(5))
  }

  story
}

fn time(characters: Size, max_clones: Size, frames: Size) {
  var stage = turns.Stage.new(busy_story(characters), max_clones), events = 0
  stage.start()
  start = Clock.monotonic()
  for _ in 0..frames { events += stage.play_frame().size }
  played = Clock.monotonic()
  explanations = stage.explanations()
  explained = Clock.monotonic()

  Console.print("{characters} characters and {stage.actors().size - characters} clones:")
  Console.print(
    "  {(played - start).micros() * 1000 / frames} ns a frame, with {events / frames} events"
  )
  Console.print("  {explained - played} for {explanations.size} explanations")
}

// Each clone of a full pool repeats the body all at once, for as good as ever.
fn time_runaways(name: Str, take body: Script) {
  var story = turns.Story<Int>.new()
  cat = story.add_character("Cat")
  make = Script().repeat(turns.default_max_clones, Script().clone_myself())
  _ = story.add_script(cat, "make", :started, Script().all_at_once(make))
  _ = story.add_script(cat, "spin", :cloned, Script().all_at_once(Script().repeat(1 << 56, body)))
  var stage = turns.Stage.new(story)
  stage.start()
  _ = stage.play_frame()
  start = Clock.monotonic()
  events = stage.play_frame().size
  Console.print("{turns.default_max_clones} runaway clones that repeat {name}:")
  Console.print("  {Clock.monotonic() - start} for a frame, with {events} events")
}

fn main() {
  time(12, 0, 1_000_000)
  time(12, 300, 100_000)
  time(2000, 100_000, 300)
  time_runaways("nothing", Script())
  time_runaways("an action", Script().act(1))
}
