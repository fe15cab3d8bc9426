// Plays random stories on the package and on the model, side by side.

import random
import turns { Actor, Answerable, Event, World }
import ./history_checks { expect_no_ghosts, expect_nothing_left_over, expect_one_ending_each }
import ./history_checks { expect_one_turn_each_in_order }
import ./model { Happening, Model, Who }
import ./model_words
import ./story_builder { happening, who_is }
import ./story_writer { Call, Mix, Writer, character_count, limits_for, message_count }

type Question { id: Int }
type Handles = story_builder.Handles<Question>
type Story = turns.Story<Int, Int, Question>
type Stage = turns.Stage<Int, Int, Question>

fn question(id: Int) -> Question { Question { id } }

type Tally { event_count: Int = 0, questions_asked: Int = 0, deleted: List<Actor> = [] }

Tally is World<Int, Int> {
  fn apply(edit self, event: Event<Int>) {
    @event_count += 1
    if event is :deleted(clone) { @deleted.push(clone) }
  }

  fn holds(self, actor: Actor, condition: Int) -> Bool {
    model.answer(@event_count, who_is(actor), condition)
  }
}

Question is Answerable<Tally> {
  fn answer(self, actor: Actor, edit tally: Tally) -> Int {
    tally.questions_asked += 1
    model.number(tally.event_count, tally.questions_asked, who_is(actor), @id)
  }
}

// One story, on a stage and on the model.
type Trial {
  writer: Writer,
  story: Story,
  handles: Handles,
  max_clones: Size,
  limits: turns.PassLimits,
  stage: Stage,
  plain: Model,
  world: Tally = Tally {},
  // This goes on from stage to stage, so its checks see any number that's used again.
  history: List<Happening> = [],
}

fn Trial.new(seed: u64, mix: Mix) -> Trial {
  var writer = Writer { rng: random.new(seed), mix }, story = Story()
  sources = writer.story()
  handles = Handles.new(edit story, sources, question)
  max_clones = writer.rng.below(6)
  limits = limits_for(seed, mix)
  stage = Stage(story, max_clones, limits)
  plain = Model(sources, character_count, max_clones, model_limits(limits))
  Trial { writer, story, handles, max_clones, limits, stage, plain }
}

fn model_limits(limits: turns.PassLimits) -> model.Limits {
  turns.PassLimits { uncounted, any_loop, allowance, least_share } = limits
  model.Limits { uncounted, any_loop, allowance, least_share }
}

fn compare(seed: u64, mix: Mix) {
  var trial = Trial(seed, mix)
  trial.expect_true_explanations()
  for step in 0..50 {
    is_changeover = mix.has_changeovers and trial.writer.rng.below(10) == 0
    if is_changeover { trial.change_stage() }

    // The first stage begins with the green flag, and so do about half of those that follow it.
    is_green_flag = step == 0 or (is_changeover and step % 2 == 0)
    call: Call = if is_green_flag { :start } else { trial.writer.call() }
    trial.make(call)
    trial.expect_same_state()
  }

  trial.play_out()
  expect_no_ghosts(trial.history, trial.max_clones)
  expect_one_ending_each(trial.history)
}

fn Trial.make(edit self, call: Call) {
  match call {
    :start => {
      @stage.start()
      @plain.start()
    }
    :stop_all => {
      @stage.stop_all()
      @plain.stop_all()
    }
    :broadcast => {
      message = @writer.rng.below(message_count)
      @stage.broadcast(@handles.messages[message])
      @plain.broadcast(message)
    }
    :mark_done => {
      // This is one of the last few activities, or the one that has yet to begin.
      number = @plain.activities_begun + 1 - @writer.rng.below(5)
      expect @stage.mark_done(number) == @plain.mark_done(number)
    }
    :play_frame => {
      events = @stage.play_frame_in(edit @world).map(happening)
      if not @writer.mix.has_all_at_once { expect_one_turn_each_in_order(events) }
      expect events == @plain.play_frame()
      expect @world.questions_asked == @plain.questions_asked
      @history.append(events)
    }
  }
}

// Presses the stop sign, and plays for as long as the stage is running, which is a frame at most.
fn Trial.play_out(edit self) {
  @make(:stop_all)
  if @stage.is_running() { @make(:play_frame) }
  expect not @stage.is_running()
  expect_nothing_left_over(@history, @on_stage())
}

fn Trial.change_stage(edit self) {
  @play_out()
  @stage = Stage(@story, @max_clones, @limits, follows: @stage)
  @plain.forget_play()
}

fn Trial.on_stage(self) -> List<Who> { @stage.actors().map(who_is) }

fn Trial.expect_same_state(self) {
  expect @on_stage() == @plain.actors
  expect @stage.is_running() == not (@plain.runs.is_empty() and @plain.endings.is_empty())
  if not @stage.is_running() { expect_nothing_left_over(@history, @on_stage()) }
  @expect_true_explanations()
  @expect_deleted_clones_unexplained()
}

// Asks about every script of everyone who's on stage, whether or not it's running.
fn Trial.expect_true_explanations(self) {
  var notable = List<turns.Explanation>()
  for actor in @stage.actors() {
    who = who_is(actor)
    for index, script in @handles.scripts {
      if @plain.sources[index].character != who.character { continue }
      expected = turns.Explanation {
        actor,
        script,
        status: @expected_status(who, index),
        restarts: @plain.find(who, index).map(at => @plain.runs[at].restarts) else 0,
        text: model_words.explain(@plain, who, index),
      }

      expect @stage.explain(actor, script) == expected
      is_waiting = expected.status is not (:not_started | :finished | :stopped | :ready)
      if is_waiting or expected.restarts >= 2 { notable.push(expected) }
    }
  }

  expect @stage.explanations() == notable
}

fn Trial.expected_status(self, who: Who, script: Int) -> turns.Status {
  at = @plain.find(who, script) else return match @plain.has_finished.get((who, script)) {
    none => :not_started
    some(true) => :finished
    some(false) => :stopped
  }

  run = @plain.runs[at]
  if run.waits_for is some(message) { return :waiting_for_listeners(@handles.messages[message]) }
  if run.is_watching { return :waiting_for_condition }
  if run.is_out_of_time { return :out_of_time }
  if run.in_line is some(line) and not @plain.is_called(run) {
    return :in_line(@handles.lines[line], @plain.number_in_line(run))
  }

  frames = model_words.frames_asleep(@plain, run)
  match run.under_way {
    some(doing) if doing.is_open => :in_open_activity
    _ if frames == 0 => :ready
    some(_) => :in_timed_activity(frames)
    none => :sleeping(frames)
  }
}

// A deleted clone has no explanation, even once another clone has its place in the pool.
fn Trial.expect_deleted_clones_unexplained(self) {
  for actor in @world.deleted {
    for script in @handles.scripts {
      if script.character == actor.character { expect @stage.explain(actor, script) is none }
    }
  }
}

test "a thousand stories play as they do on the model" { compare(u64(each(0..1000)), Mix {}) }
test "any story plays as it does on the model" (seed: u64) { compare(seed, Mix {}) }

test "a thousand stories with activities and questions play as they do on the model" {
  compare(u64(each(0..1000)), Mix { has_activities: true })
}

test "any story with activities and questions plays as it does on the model" (seed: u64) {
  compare(seed, Mix { has_activities: true })
}

test "a thousand stories with all-at-once blocks play as they do on the model" {
  seed = each(0..1000)
  compare(u64(seed), Mix { has_activities: seed % 2 == 0, has_all_at_once: true })
}

test "any story with all-at-once blocks plays as it does on the model" (
  seed: u64,
  has_activities: Bool,
) {
  compare(seed, Mix { has_activities, has_all_at_once: true })
}

test "a thousand stories with a small allowance play as they do on the model" {
  seed = each(0..1000)
  mix = Mix { has_activities: seed % 2 == 0, has_all_at_once: true, has_small_allowance: true }
  compare(u64(seed), mix)
}

test "any story with a small allowance plays as it does on the model" (
  seed: u64,
  has_activities: Bool,
  has_all_at_once: Bool,
) {
  compare(seed, Mix { has_activities, has_all_at_once, has_small_allowance: true })
}

test "a thousand stories use no number twice on stages that follow each other" {
  seed = each(0..1000)
  mix = Mix { has_activities: true, has_all_at_once: seed % 2 == 0, has_changeovers: true }
  compare(u64(seed), mix)
}
