import turns
import ./helpers { Script, Stage, Story, open, say, started }

test "dozens of endless scripts and a full pool of clones each get one turn in every frame" {
  var story = Story()
  go = story.message("go")
  for index in 0..60 {
    sprite = story.add_character("Sprite {index}")
    pester = Script().forever(say("beat").clone_myself().broadcast(go))
    _ = story.add_script(sprite, "pester", :started, pester)
    _ = story.add_script(sprite, "multiply", :cloned, pester)
    _ = story.add_script(sprite, "listen", :heard(go), Script().forever(say("heard")))
  }

  var stage = started(story, turns.default_max_clones)
  _ = stage.play_frame()
  for _ in 0..20 {
    var expected = List<turns.Event<Text>>()
    for actor in stage.actors() {
      expected.push(:acted(actor, "beat"))
      expected.push(:acted(actor, "heard"))
    }

    expect stage.play_frame().filter(event => event is :acted(_, _)) == expected
  }

  expect stage.actors().size == 360
}

test "a script can be very long, and its loops can nest very deeply" {
  var long = Script(), deep = say("core"), story = Story()
  for _ in 0..100_000 { long = long.act("step") }
  for _ in 0..500 { deep = Script().repeat(1, deep) }
  _ = story.add_script(story.add_character("Cat"), "epic", :started, long.then(deep))
  var stage = started(story), frames = 1
  expect stage.play_frame().size == 100_001
  while stage.is_running() {
    expect stage.play_frame().is_empty()
    frames += 1
  }

  expect frames == 501
}

// If each explanation searched the whole stage, this would run out of steps.
test "every clone of a huge crowd can be asked why it's waiting" {
  var story = Story()
  dig = story.message("dig")
  ant = story.add_character("Ant")
  _ = story.add_script(ant, "hatch", :started, Script().clone_myself())
  work = Script().repeat(20, Script().clone_myself()).broadcast_and_wait(dig)
  boss = story.add_script(ant, "boss", :cloned, work)
  _ = story.add_script(ant, "dig", :heard(dig), Script().wait(100))
  var stage = started(story, max_clones: 100_000)
  var births = List<(turns.Actor, Int)>()
  for frame in 1..=40 {
    for event in stage.play_frame() {
      if event is :cloned(_, clone) { births.push((clone, frame)) }
    }
  }

  // The crowd doubles until frame 18, and each generation broadcasts a frame after the one before.
  expect births.size == 100_000
  for (clone, frame) in births {
    var ending = " and 99,998 more scripts to finish."
    if frame <= 16 {
      ending.add(` While it has been waiting, "dig" has arrived `)
      ending.add("{18 - frame} more times and started the listeners again.")
      ending.add(` The last one came from Ant clone 100000's "boss".`)
    }

    expect stage.explain(clone, boss)?.text.ends_with(ending) == true
  }
}

test "a huge crowd is quickly explained, whatever it's doing and however many messages it has" {
  var story = Story(), scripts = List<List<turns.ScriptId>>()
  for index in 0..5000 {
    sprite = story.add_character("Sprite {index}")
    call = story.message("call {index}")
    spawn = Script().repeat(20, Script().clone_myself()).broadcast_and_wait(call)
    scripts.push([
      story.add_script(sprite, "spawn", :started, spawn),
      story.add_script(sprite, "answer", :heard(call), Script().forever(Script())),
      story.add_script(sprite, "nap", :cloned, Script().wait(100)),
      story.add_script(sprite, "greet", :cloned, Script()),
    ])
  }

  var stage = started(story, max_clones: 100_000), waiting = List<turns.Explanation>()
  for _ in 0..22 { _ = stage.play_frame() }
  for actor in stage.actors() {
    for script in scripts[actor.character.index] {
      explanation = stage.explain(actor, script) else panic("it's on stage")
      if explanation.status is :sleeping(_) | :waiting_for_listeners(_) {
        waiting.push(explanation)
      }
    }
  }

  expect waiting.size == 105_000 and stage.explanations() == waiting
}

// In frame 2, each of 100,000 clones gets to the block.
fn flock(take story: Story, take block: Script) -> (Stage, turns.ScriptId) {
  var hatch = Script()
  for _ in 0..100_000 { hatch = hatch.clone_myself() }
  bird = story.add_character("Bird")
  _ = story.add_script(bird, "hatch", :started, hatch)
  sing = story.add_script(bird, "sing", :cloned, block)
  var stage = started(story, max_clones: 100_000)
  expect stage.play_frame().size == 100_000
  (stage, sing)
}

test "100,000 clones can wait in one line, be explained, and be stopped" {
  var story = Story()
  perch = story.line("perch")
  var (stage, sing) = flock(story, open("tweet", perch))
  clones = copy stage.actors()[1..]
  expect stage.play_frame() == [:begun(clones[0], "tweet", 1, none)]
  for ahead, clone in clones {
    expect stage.explain(clone, sing)?.status
      == if ahead == 0 { :in_open_activity } else { :in_line(perch, ahead) }
  }

  expect stage.explanations().last()?.text
    == `Bird clone 100000's "sing" is number 99,999 in line for "perch", which Bird clone 1's `
      + `"sing" is using.`
  stage.stop_all()
  events = stage.play_frame()
  expect events[0] == :cut_short(clones[0], "tweet", 1)
  expect events.size == 100_001
  for at, clone in clones { expect events[at + 1] == :deleted(clone) }
}

test "100,000 open activities can be explained, marked as done and finished" {
  var (stage, sing) = flock(Story(), open("tweet"))
  clones = copy stage.actors()[1..]
  beginnings = stage.play_frame()
  for at, clone in clones {
    expect beginnings[at] == :begun(clone, "tweet", at + 1, none)
    expect stage.explain(clone, sing)?.status == :in_open_activity
    expect stage.mark_done(at + 1)
  }

  finishes = stage.play_frame()
  expect beginnings.size == 100_000 and finishes.size == 100_000
  for at, clone in clones { expect finishes[at] == :finished(clone, "tweet", at + 1) }
}
