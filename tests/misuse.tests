// A handle that a story doesn't have is refused by the call that's given it, and not frames later.
// But a stage can't tell such a message or script from one that its own story has added since.

import runtime
import sim
import tasks
import turns
import ./helpers { Script, Stage, Story, cast, open, play, say, started }

// A story, some handles that it has, and some from a longer story, each just past the end.
type Mixup {
  story: Story,
  cat: turns.Character,
  go: turns.Message,
  box: turns.Line,
  nap: turns.ScriptId,
  other_character: turns.Character,
  other_message: turns.Message,
  other_line: turns.Line,
  other_cat_script: turns.ScriptId,
  other_character_script: turns.ScriptId,
}

fn Mixup.new() -> Mixup {
  var story = Story()
  cat = story.add_character("Cat")
  go = story.message("go")
  box = story.line("box")
  nap = story.add_script(cat, "nap", :started, Script())

  var other = copy story
  dog = other.add_character("Dog")
  Mixup {
    story,
    cat,
    go,
    box,
    nap,
    other_character: dog,
    other_message: other.message("sit"),
    other_line: other.line("swing"),
    other_cat_script: other.add_script(cat, "purr", :started, Script()),
    other_character_script: other.add_script(dog, "bark", :started, Script()),
  }
}

fn Mixup.add(self, character: turns.Character, trigger: turns.Trigger, script: Script) {
  var story = copy @story
  _ = story.add_script(character, "new", trigger, script)
}

fn Mixup.explain(self, character: turns.Character, script: turns.ScriptId) -> turns.Explanation? {
  Stage(@story).explain(character.original(), script)
}

// A `require` has no message at run time, but its kind tells it from a bad index further in.
const refused = "Requires"

// Returns the panic's message if it has one, and otherwise its kind.
fn panic_of(call: concurrent fn()) -> Text? {
  sim.allow_panics(1)
  tasks.isolated(f: call) catch tasks.StopReport(_) {
    stop = try runtime.last_stop()
    return if stop.message.is_empty() { stop.kind } else { stop.message }
  }

  none
}

test "a script can't be given to another story's character, or listen for its message" {
  mixup = Mixup()
  expect panic_of(() => mixup.add(mixup.cat, :heard(mixup.go), Script())) is none
  expect panic_of(() => mixup.add(mixup.other_character, :started, Script()))
    == "the character is from another story"
  expect panic_of(() => mixup.add(mixup.cat, :heard(mixup.other_message), Script()))
    == "the message is from another story"
}

test "a block can't use another story's handle, even if it would never run" {
  mixup = Mixup()
  for (own, other) in [
    (Script().broadcast(mixup.go), Script().broadcast(mixup.other_message)),
    (Script().broadcast_and_wait(mixup.go), Script().broadcast_and_wait(mixup.other_message)),
    (Script().clone_of(mixup.cat), Script().clone_of(mixup.other_character)),
    (open("ask", mixup.box), open("ask", mixup.other_line)),
  ] {
    before = each(Script(), say("first").stop_this_script())
    expect panic_of(() => mixup.add(mixup.cat, :started, before.forever(own))) is none
    expect panic_of(() => mixup.add(mixup.cat, :started, before.forever(other)))
      == "the script uses a handle from another story"
  }
}

test "a repeat of 0 drops its body, so another story's handle there isn't noticed" {
  mixup = Mixup()
  other = each(
    Script().broadcast(mixup.other_message),
    Script().clone_of(mixup.other_character),
    open("ask", mixup.other_line),
  )
  expect panic_of(() => mixup.add(mixup.cat, :started, Script().repeat(0, other))) is none
  expect panic_of(() => mixup.add(mixup.cat, :started, Script().repeat(1, other)))
    == "the script uses a handle from another story"
}

test "nobody hears another story's message when it's broadcast from outside" {
  var mixup = Mixup()
  cast(edit mixup.story, :heard(mixup.go), say("heard"))
  var stage = Stage(mixup.story)
  stage.broadcast(mixup.other_message)
  expect not stage.is_running()
  stage.broadcast(mixup.go)
  expect play(edit stage, 2) == "heard|"
}

test "another story's script or actor can't be explained or named" {
  mixup = Mixup()
  dog = mixup.other_character
  expect mixup.explain(mixup.cat, mixup.nap)?.status == :not_started
  expect mixup.explain(mixup.cat, mixup.other_cat_script) is none
  expect mixup.explain(dog, mixup.other_character_script) is none
  expect panic_of(() => { _ = Stage(mixup.story).name_of(dog.original()) })
    == "the character isn't on this stage"
}

test "a script can't be explained for a character that doesn't have it" {
  var mixup = Mixup()
  bird = mixup.story.add_character("Bird")
  _ = mixup.story.add_script(bird, "sing", :started, Script())
  expect panic_of(() => { _ = mixup.explain(bird, mixup.nap) }) == refused
}

test "another story's handle that's in range is taken for this story's" {
  var story = Story(), other = Story()
  go = story.message("go")
  cast(edit story, :heard(go), say("heard"))
  var stage = started(story)
  stage.broadcast(other.message("sit"))
  expect play(edit stage, 1) == "heard"
}
