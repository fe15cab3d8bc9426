// A stage that follows another numbers its activities and clones on from that one's.

import ./helpers { Script, Stage, Story, open, play, started }

// Dog has barked on a first stage, which has been played out. It has then been given a quiz.
fn after_barking() -> (Story, Stage) {
  var story = Story()
  dog = story.add_character("Dog")
  _ = story.add_script(dog, "bark", :started, Script().clone_myself().then(open("woof")))
  var first = started(story)
  expect play(edit first, 1) == "+1 (woof#1"
  first.stop_all()
  expect play(edit first, 1) == "woof#1! -1" and not first.is_running()

  quiz = Script().clone_myself().then(open("ask")).act("Well done!")
  _ = story.add_script(dog, "quiz", :heard(story.message("quiz")), quiz)
  (story, first)
}

fn begin_quiz(edit stage: Stage, edit story: Story) -> Text {
  stage.broadcast(story.message("quiz"))
  play(edit stage, 1)
}

test "an old sound doesn't answer a new question" {
  var (story, first) = after_barking()
  var second = Stage(story, follows: first)
  expect begin_quiz(edit second, edit story) == "+2 (ask#2"
  expect not second.mark_done(1)
  expect play(edit second, 1) == ""
  expect second.mark_done(2)
  expect play(edit second, 1) == "ask#2) Well done!"
}

test "the numbers go on through a stage that's never played, and one that follows none has its own" {
  var (story, first) = after_barking()
  var second = Stage(story, follows: first)
  _ = begin_quiz(edit second, edit story)
  var fourth = Stage(story, follows: Stage(story, follows: second)), alone = Stage(story)
  expect begin_quiz(edit fourth, edit story) == "+3 (ask#3"
  expect begin_quiz(edit alone, edit story) == "+1 (ask#1"
}

test "a rebuilt story can follow a stage in mid-play, and takes nothing from it but its numbers" {
  var story = Story(), rebuilt = Story()
  bark = Script().clone_myself().clone_myself().then(open("woof"))
  _ = story.add_script(story.add_character("Dog"), "bark", :started, bark)
  var first = started(story, max_clones: 1)
  expect play(edit first, 1) == "+1 full (woof#1"

  cat = rebuilt.add_character("Cat")
  _ = rebuilt.add_script(
    cat,
    "purr",
    :started,
    Script().clone_myself().clone_myself().then(open("purr")),
  )
  var second = Stage(rebuilt, follows: first)
  expect not second.is_running() and second.actors() == [cat.original()]
  second.start()
  expect play(edit second, 1) == "+2 +3 (purr#2"
  expect not second.mark_done(1) and first.mark_done(1)
  expect play(edit first, 1) == "woof#1)"
}
