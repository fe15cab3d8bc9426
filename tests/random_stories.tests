// Plays random stories on the package and on the model, side by side.

import random
import turns { Actor, Answerable, Event, World }
import ./model { Activity, Block, Happening, Hat, Model, Source, Who }
import ./model_words

type Question { id: Int }
type Script = turns.Script<Int, Int, Question>
type Stage = turns.Stage<Int, Int, Question>

// With so few, scripts often get in each other's way.
const character_count = 3
const message_count = 3
const line_count = 2

// Actions are numbered in the order that they're written, across the whole story.
type Writer {
  rng: random.Rng,
  has_activities: Bool,
  has_all_at_once: Bool,
  actions_written: Int = 0,
}

fn Writer.blocks(edit self, depth: Int) -> List<Block> {
  var blocks = List<Block>()
  for _ in 0..@rng.below(if depth == 0 { 7 } else { 4 }) { blocks.push(@block(depth)) }
  blocks
}

fn Writer.block(edit self, depth: Int) -> Block {
  if @has_all_at_once and depth < 3 {
    match @rng.below(10) {
      0..=1 => return :all_at_once(@blocks(depth))
      2 => return :repeat(@rng.below(5), @blocks(depth + 1))
      3 => return :repeat_until(@rng.below(3), @blocks(depth + 1))
      else => {}
    }
  }

  if @has_activities {
    match @rng.below(20) {
      0..=5 => return :activity(@activity())
      6 => return :wait_asked(@rng.below(3))
      7 if depth < 3 => return :repeat_asked(@rng.below(3), @blocks(depth + 1))
      else => {}
    }
  }

  match @rng.below(if depth < 3 { 100 } else { 75 }) {
    0..=29 => {
      @actions_written += 1
      :act(@actions_written)
    }
    30..=37 => :wait(@rng.below(4))
    38..=40 => :wait_until(@rng.below(3))
    41..=47 => :broadcast(@rng.below(message_count))
    48..=57 => :broadcast_and_wait(@rng.below(message_count))
    58..=61 => :clone_myself
    62..=64 => :clone_of(@rng.below(character_count))
    65..=69 => :delete_this_clone
    70..=71 => :stop_this_script
    72..=73 => :stop_other_scripts
    74 => :stop_all
    75..=84 => :repeat(@rng.below(4), @blocks(depth + 1))
    85..=89 => :forever(@blocks(depth + 1))
    90..=92 => :repeat_until(@rng.below(3), @blocks(depth + 1))
    93..=95 => :if_then(@rng.below(3), @blocks(depth + 1))
    else => :if_else(@rng.below(3), @blocks(depth + 1), @blocks(depth + 1))
  }
}

fn Writer.activity(edit self) -> Activity {
  @actions_written += 1
  length: model.Length = match @rng.below(3) {
    0 => :open
    1 => :frames(@rng.below(4))
    else => :asked(@rng.below(3))
  }

  line: Int? = if @rng.below(3) == 0 { none } else { @rng.below(line_count) }
  Activity { action: @actions_written, length, line }
}

fn Writer.story(edit self) -> List<Source> {
  var sources = List<Source>()
  for character in 0..character_count {
    for _ in 0..@rng.below(5) {
      hat: Hat = match @rng.below(5) {
        0..=1 => :started
        2 => :cloned
        else => :heard(@rng.below(message_count))
      }

      sources.push(Source { character, hat, blocks: @blocks(0) })
    }
  }

  sources
}

type Handles {
  characters: List<turns.Character>,
  messages: List<turns.Message>,
  lines: List<turns.Line>,
  scripts: List<turns.ScriptId> = [],
}

fn Handles.new(edit story: turns.Story<Int, Int, Question>) -> Handles {
  Handles {
    characters: List.filled_by(character_count, index => story.add_character("C{index}")),
    messages: List.filled_by(message_count, index => story.message("M{index}")),
    lines: List.filled_by(line_count, index => story.line("L{index}")),
  }
}

fn Handles.build(self, blocks: [Block]) -> Script {
  var script = Script()
  for block in blocks {
    script = match block {
      :act(action) => script.act(action)
      :wait(frames) => script.wait(frames)
      :wait_asked(id) => script.wait_asked(Question { id })
      :repeat_asked(id, body) => script.repeat_asked(Question { id }, @build(body))
      :activity(activity) => script.then(@build_activity(activity))
      :repeat(times, body) => script.repeat(times, @build(body))
      :forever(body) => script.forever(@build(body))
      :repeat_until(condition, body) => script.repeat_until(condition, @build(body))
      :wait_until(condition) => script.wait_until(condition)
      :if_then(condition, body) => script.if_then(condition, @build(body))
      :if_else(condition, body, other) => script.if_else(condition, @build(body), @build(other))
      :broadcast(message) => script.broadcast(@messages[message])
      :broadcast_and_wait(message) => script.broadcast_and_wait(@messages[message])
      :clone_myself => script.clone_myself()
      :clone_of(character) => script.clone_of(@characters[character])
      :delete_this_clone => script.delete_this_clone()
      :stop_this_script => script.stop_this_script()
      :stop_other_scripts => script.stop_other_scripts()
      :stop_all => script.stop_all()
      :all_at_once(body) => script.all_at_once(@build(body))
      :end_of_pass(_) | :end_of_all_at_once => panic("only the model writes these")
    }
  }

  script
}

fn Handles.build_activity(self, activity: Activity) -> Script {
  action = activity.action
  line = activity.line.map(index => @lines[index])
  match activity.length {
    :open => Script().open_activity(action, "A{action}", line)
    :frames(frames) => Script().timed_activity(action, "A{action}", frames, line)
    :asked(id) => Script().timed_activity_asked(action, "A{action}", Question { id }, line)
  }
}

fn who_is(actor: Actor) -> Who {
  Who { clone: actor.clone_number, character: actor.character.index }
}

fn happening(event: Event<Int>) -> Happening {
  match event {
    :acted(actor, action) => :acted(who_is(actor), action)
    :cloned(parent, clone) => :cloned(who_is(parent), who_is(clone))
    :clone_refused(parent) => :clone_refused(who_is(parent))
    :deleted(clone) => :deleted(who_is(clone))
    :begun(actor, action, number, frames) => :begun(who_is(actor), action, number, frames)
    :finished(actor, action, number) => :finished(who_is(actor), action, number)
    :cut_short(actor, action, number) => :cut_short(who_is(actor), action, number)
  }
}

type Tally { event_count: Int = 0, questions_asked: Int = 0, deleted: List<Actor> = [] }

Tally is World<Int, Int> {
  fn apply(edit self, event: Event<Int>) {
    @event_count += 1
    if event is :deleted(clone) { @deleted.push(clone) }
  }

  fn holds(self, actor: Actor, condition: Int) -> Bool {
    model.answer(@event_count, who_is(actor), condition)
  }
}

Question is Answerable<Tally> {
  fn answer(self, actor: Actor, edit tally: Tally) -> Int {
    tally.questions_asked += 1
    model.number(tally.event_count, tally.questions_asked, who_is(actor), @id)
  }
}

// This doesn't rely on the model. If a script ran twice in a round, or out of its order, the
// numbers of the frame's actions wouldn't keep rising. A loop that runs at once repeats its
// numbers, so this is for stories without one.
fn expect_one_turn_each_in_order(events: [Happening]) {
  var last = (0, 0)
  for event in events {
    :acted(who, action) = event else continue
    expect last < (who.clone, action)
    last = (who.clone, action)
  }
}

// Nor does this. Only an actor that's on stage does anything, and no number is used twice.
fn expect_no_ghosts(history: [Happening], max_clones: Int) {
  var alive = Set<Int>(), newest = 0
  for event in history {
    match event {
      :acted(who, _) | :clone_refused(who) => expect who.clone == 0 or alive.has(who.clone)
      :begun(who, _, _, _) | :finished(who, _, _) | :cut_short(who, _, _) => {
        expect who.clone == 0 or alive.has(who.clone)
      }
      :cloned(parent, child) => {
        expect parent.clone == 0 or alive.has(parent.clone)
        expect child.clone > newest and alive.size < max_clones
        newest = child.clone
        alive.add(child.clone)
      }
      :deleted(who) => expect alive.swap_remove(who.clone)
    }
  }
}

// Nor does this. Activities are numbered as they begin, and each one ends once, under the same
// actor and action. The history has to end with everything stopped.
fn expect_one_ending_each(history: [Happening]) {
  var under_way = Map<Int, (Who, Int)>(), newest = 0
  for event in history {
    if event is :begun(who, action, number, _) {
      expect number == newest + 1
      newest = number
      under_way[number] = (who, action)
    } else if event is :finished(who, action, number) | :cut_short(who, action, number) {
      expect under_way.swap_remove(number) == (who, action)
    }
  }

  expect under_way.is_empty()
}

// Nor does this. A program that has drawn these events shows no activity, and just the clones that
// are on stage.
fn expect_nothing_left_over(history: [Happening], stage: Stage) {
  var activities = Set<Int>(), clones = List<Who>()
  for event in history {
    match event {
      :begun(_, _, number, _) => activities.add(number)
      :finished(_, _, number) | :cut_short(_, _, number) => _ = activities.swap_remove(number)
      :cloned(_, child) => clones.push(child)
      :deleted(who) => clones.retain(clone => clone != who)
      :acted(_, _) | :clone_refused(_) => {}
    }
  }

  expect activities.is_empty()
  expect clones == stage.actors()[character_count..].map(actor => who_is(actor))
}

fn status_of(plain: Model, who: Who, script: Int, handles: Handles) -> turns.Status {
  at = plain.find(who, script) else return match plain.has_finished.get((who, script)) {
    none => :not_started
    some(true) => :finished
    some(false) => :stopped
  }

  run = plain.runs[at]
  if run.waits_for is some(message) { return :waiting_for_listeners(handles.messages[message]) }
  if run.is_watching { return :waiting_for_condition }
  if run.is_out_of_time { return :out_of_time }
  if run.in_line is some(line) and not plain.is_called(run) {
    return :in_line(handles.lines[line], plain.number_in_line(run))
  }

  frames = model_words.frames_asleep(plain, run)
  match run.under_way {
    some(doing) if doing.is_open => :in_open_activity
    _ if frames == 0 => :ready
    some(_) => :in_timed_activity(frames)
    none => :sleeping(frames)
  }
}

// Asks about every script of everyone who's on stage, whether or not it's running.
fn expect_true_explanations(stage: Stage, plain: Model, handles: Handles) {
  var notable = List<turns.Explanation>()
  for actor in stage.actors() {
    who = who_is(actor)
    for index, script in handles.scripts {
      if plain.sources[index].character != who.character { continue }
      expected = turns.Explanation {
        actor,
        script,
        status: status_of(plain, who, index, handles),
        restarts: plain.find(who, index).map(at => plain.runs[at].restarts) else 0,
        text: model_words.explain(plain, who, index),
      }

      expect stage.explain(actor, script) == expected
      is_waiting = expected.status is not (:not_started | :finished | :stopped | :ready)
      if is_waiting or expected.restarts >= 2 { notable.push(expected) }
    }
  }

  expect stage.explanations() == notable
}

// A deleted clone has no explanation, even once another clone has its place in the pool.
fn expect_no_explanations(stage: Stage, deleted: [Actor], handles: Handles) {
  for actor in deleted {
    for script in handles.scripts {
      if script.character == actor.character { expect stage.explain(actor, script) is none }
    }
  }
}

// These limits are low enough that some turns reach each of them. A small allowance ends many turns
// before the other limits can, so it's optional.
fn limits_for(seed: u64, has_small_allowance: Bool) -> turns.PassLimits {
  limits = turns.PassLimits { uncounted: Size(seed % 11), any_loop: Size(seed % 29) }
  if not has_small_allowance { return limits }
  turns.PassLimits { ..limits, allowance: Size(seed % 41), least_share: Size(seed % 7) }
}

fn model_limits(limits: turns.PassLimits) -> model.Limits {
  turns.PassLimits { uncounted, any_loop, allowance, least_share } = limits
  model.Limits { uncounted, any_loop, allowance, least_share }
}

// Presses the stop sign, and plays for as long as the stage is running, which is a frame at most.
fn play_out(
  edit stage: Stage,
  edit plain: Model,
  edit world: Tally,
  edit history: List<Happening>,
) {
  stage.stop_all()
  plain.stop_all()
  if stage.is_running() {
    events = stage.play_frame_in(edit world).map(event => happening(event))
    expect events == plain.play_frame()
    history.append(events)
  }

  expect not stage.is_running()
  expect_nothing_left_over(history, stage)
}

fn compare(
  seed: u64,
  has_activities: Bool = false,
  has_all_at_once: Bool = false,
  has_small_allowance: Bool = false,
  has_changeovers: Bool = false,
) {
  var writer = Writer { rng: random.new(seed), has_activities, has_all_at_once }
  var story = turns.Story<Int, Int, Question>.new()
  sources = writer.story()
  var handles = Handles.new(edit story)
  for index, source in sources {
    trigger: turns.Trigger = match source.hat {
      :started => :started
      :heard(message) => :heard(handles.messages[message])
      :cloned => :cloned
    }

    character = handles.characters[source.character]
    script = story.add_script(character, "S{index}", trigger, handles.build(source.blocks))
    handles.scripts.push(script)
  }

  max_clones = writer.rng.below(6)
  limits = limits_for(seed, has_small_allowance)
  var stage = turns.Stage.new(story, max_clones, limits)
  var plain = Model(sources, character_count, max_clones, model_limits(limits))
  var world = Tally {}, history = List<Happening>()
  expect_true_explanations(stage, plain, handles)
  for step in 0..50 {
    // The history goes on from stage to stage, so its checks see any number that's used again.
    is_changeover = has_changeovers and writer.rng.below(10) == 0
    if is_changeover {
      play_out(edit stage, edit plain, edit world, edit history)
      stage = turns.Stage.new(story, max_clones, limits, follows: stage)
      plain.forget_play()
    }

    match if step == 0 or (is_changeover and step % 2 == 0) {
      0
    } else {
      writer.rng.below(if has_activities { 85 } else { 60 })
    } {
      0..=1 => {
        stage.start()
        plain.start()
      }
      2 => {
        stage.stop_all()
        plain.stop_all()
      }
      3..=8 | 60..=65 => {
        message = writer.rng.below(message_count)
        stage.broadcast(handles.messages[message])
        plain.broadcast(message)
      }
      66..85 => {
        number = plain.activities_begun + 1 - writer.rng.below(5)
        expect stage.mark_done(number) == plain.mark_done(number)
      }
      else => {
        events = stage.play_frame_in(edit world).map(event => happening(event))
        if not has_all_at_once { expect_one_turn_each_in_order(events) }
        expect events == plain.play_frame()
        expect world.questions_asked == plain.questions_asked
        history.append(events)
      }
    }

    expect stage.actors().map(actor => who_is(actor)) == plain.actors
    expect stage.is_running() == not (plain.runs.is_empty() and plain.endings.is_empty())
    if not stage.is_running() { expect_nothing_left_over(history, stage) }
    expect_true_explanations(stage, plain, handles)
    expect_no_explanations(stage, world.deleted, handles)
  }

  play_out(edit stage, edit plain, edit world, edit history)
  expect_no_ghosts(history, max_clones)
  expect_one_ending_each(history)
}

test "a thousand stories play as they do on the model" { compare(u64(each(0..1000))) }
test "any story plays as it does on the model" (seed: u64) { compare(seed) }

test "a thousand stories with activities and questions play as they do on the model" {
  compare(u64(each(0..1000)), has_activities: true)
}

test "any story with activities and questions plays as it does on the model" (seed: u64) {
  compare(seed, has_activities: true)
}

test "a thousand stories with all-at-once blocks play as they do on the model" {
  seed = each(0..1000)
  compare(u64(seed), has_activities: seed % 2 == 0, has_all_at_once: true)
}

test "any story with all-at-once blocks plays as it does on the model" (
  seed: u64,
  has_activities: Bool,
) {
  compare(seed, has_activities, has_all_at_once: true)
}

test "a thousand stories with a small allowance play as they do on the model" {
  seed = each(0..1000)
  compare(
    u64(seed),
    has_activities: seed % 2 == 0,
    has_all_at_once: true,
    has_small_allowance: true,
  )
}

test "any story with a small allowance plays as it does on the model" (
  seed: u64,
  has_activities: Bool,
  has_all_at_once: Bool,
) {
  compare(seed, has_activities, has_all_at_once, has_small_allowance: true)
}

test "a thousand stories use no number twice on stages that follow each other" {
  seed = each(0..1000)
  compare(u64(seed), has_activities: true, has_all_at_once: seed % 2 == 0, has_changeovers: true)
}

// A world's `holds` can't change it, so this one keeps its diary behind a port.
port Diary {
  note(entry: Str) -> Int
}

// Each answer depends only on how many entries came before it.
type Notebook { entries: List<Text> = [] }

Notebook is Diary {
  fn note(edit self, entry: Str) -> Int {
    @entries.push(entry)
    var rng = random.new(u64(@entries.size))
    rng.below(5) - 1
  }
}

type Diarist {}

Diarist is World<Int, Int> {
  fn apply(edit self, event: Event<Int>) { _ = Diary.note("{happening(event)}") }
  fn holds(self, _actor: Actor, condition: Int) -> Bool { Diary.note("whether {condition}") > 1 }
}

Question is Answerable<Diarist> {
  fn answer(self, _actor: Actor, edit _diarist: Diarist) -> Int { Diary.note("how many {@id}") }
}

fn without_all_at_once(blocks: [Block]) -> List<Block> {
  var plain = List<Block>()
  for block in blocks {
    plain.append(match block {
      :all_at_once(body) => without_all_at_once(body)
      :repeat(times, body) => [:repeat(times, without_all_at_once(body))]
      :repeat_asked(id, body) => [:repeat_asked(id, without_all_at_once(body))]
      :forever(body) => [:forever(without_all_at_once(body))]
      :repeat_until(condition, body) => [:repeat_until(condition, without_all_at_once(body))]
      :if_then(condition, body) => [:if_then(condition, without_all_at_once(body))]
      :if_else(condition, body, other) => [
        :if_else(condition, without_all_at_once(body), without_all_at_once(other)),
      ]
      else => [block]
    })
  }

  plain
}

const diary_size = 100

// The first events, conditions and questions of a script that has the stage to itself.
fn diary_of(blocks: [Block], limits: turns.PassLimits) -> List<Text> {
  var story = turns.Story<Int, Int, Question>.new()
  handles = Handles.new(edit story)
  _ = story.add_script(handles.characters[0], "solo", :started, handles.build(blocks))
  var stage = turns.Stage.new(story, max_clones: 3, pass_limits: limits)
  var notebook = Notebook {}, world = Diarist {}, quiet_frames = 0
  stage.start()

  // An endless loop may have nothing in it to write down.
  while stage.is_running() and notebook.entries.size < diary_size and quiet_frames < 500 {
    size = notebook.entries.size
    with Diary = edit notebook {
      for event in stage.play_frame_in(edit world) {
        if event is :begun(_, _, number, _) { _ = stage.mark_done(number) }
      }
    }

    quiet_frames = if notebook.entries.size == size { quiet_frames + 1 } else { 0 }
  }

  copy notebook.entries.first_items(diary_size)
}

test "a script does and asks the same things in the same order without its all-at-once blocks" {
  seed = each(0..1000)
  var writer = Writer { rng: random.new(u64(seed)), has_activities: true, has_all_at_once: true }
  blocks = writer.blocks(0) + [:all_at_once(writer.blocks(0))] + writer.blocks(0)
  limits = limits_for(u64(seed), has_small_allowance: each(false, true))
  expect diary_of(blocks, limits) == diary_of(without_all_at_once(blocks), limits)
}
