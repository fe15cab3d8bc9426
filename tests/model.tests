// A slow, plain kernel, written from the rules in README.md and NOTES.md. It uses nothing from the
// package. It runs trees of blocks, keeps only a list of the scripts that are running, and searches
// for the rest.

// Characters, messages, lines, conditions and questions are numbers, and so are actions.
pub type Block =
  | act(Int)
  | wait(Size)
  | wait_asked(Int)
  | activity(Activity)
  | repeat_asked(Int, List<Block>)
  | repeat(Size, List<Block>)
  | forever(List<Block>)
  | repeat_until(Int, List<Block>)
  | wait_until(Int)
  | if_then(Int, List<Block>)
  | if_else(Int, List<Block>, List<Block>)
  | broadcast(Int)
  | broadcast_and_wait(Int)
  | clone_myself
  | clone_of(Int)
  | delete_this_clone
  | stop_this_script
  | stop_other_scripts
  | stop_all
  | all_at_once(List<Block>)
  // No story has these two. They only mark places in a run's `to_do`.
  | end_of_pass(Loop)
  | end_of_all_at_once

// A loop is endless if it's a `forever` with nothing in it that waits or stops its script.
pub type Loop = counted | uncounted | endless
pub data Limits { uncounted: Int, any_loop: Int, allowance: Int, least_share: Int }
pub type Length = open | frames(Size) | asked(Int)
pub data Activity { action: Int, length: Length, line: Int? }
pub data UnderWay { activity: Activity, number: Int, is_open: Bool }

pub type Hat = started | heard(Int) | cloned
pub data Source { character: Int, hat: Hat, blocks: List<Block> }
pub data Who { clone: Int, character: Int }

pub type Happening =
  | acted(Who, Int)
  | cloned(Who, Who)
  | clone_refused(Who)
  | deleted(Who)
  | begun(Who, Int, Int, Size?)
  | finished(Who, Int, Int)
  | cut_short(Who, Int, Int)

pub data Run {
  who: Who,
  script: Int,
  to_do: List<Block>,
  wakes_at: Int = 0,
  waits_for: Int? = none,  // This is a message.
  sent_at: Int = 0,
  arrivals: Int = 0,  // That message has arrived this often, counting the script's own broadcast.
  is_watching: Bool = false,
  is_out_of_time: Bool = false,  // A pass limit or its share ended its last turn.
  under_way: UnderWay? = none,
  in_line: Int? = none,
  joined_at: Int = 0,  // This counts the joins of all the lines together.
  has_begun: Bool = false,
  is_in_forever: Bool = false,  // Nothing but a stop or a restart gets a script out of one.
  restarts: Int = 0,
  all_at_once_depth: Int = 0,  // It's inside this many of those blocks.
}

pub data Model {
  sources: List<Source>,
  max_clones: Int,
  limits: Limits,
  actors: List<Who>,
  runs: List<Run> = [],
  interrupted: List<Run> = [],  // `stop_other_scripts` stopped these in the latest frame.
  // Each script that has been started in this play is here, with whether its latest run got to the
  // end.
  has_finished: Map<(Who, Int), Bool> = Map(),
  sent: List<Int> = [],
  last_senders: Map<Int, (Who, Int)> = Map(),  // A message from outside has none.
  frame: Int = 0,
  clones_made: Int = 0,
  activities_begun: Int = 0,
  joins: Int = 0,
  questions_asked: Int = 0,
  places_taken: Int = 0,
  passes_in_frame: Int = 0,
  // Cuts and deletions wait here for their moment, each with its place in the turn order.
  endings: List<((Int, Int, Int), Happening)> = [],
  history: List<Happening> = [],
  reported: Size = 0,
}

// A condition's answer depends on all that has happened, so a stale world would get it wrong.
pub fn answer(event_count: Int, who: Who, condition: Int) -> Bool {
  (event_count + who.clone + who.character) % (condition + 2) == 0
}

// A number also depends on how many were asked for before, so one question too many would show.
pub fn number(event_count: Int, questions_asked: Int, who: Who, question: Int) -> Int {
  (event_count + questions_asked + who.clone + who.character) % (question + 4) - 1
}

pub fn Model.new(sources: [Source], characters: Size, max_clones: Int, limits: Limits) -> Model {
  actors = List.filled_by(characters, character => Who { clone: 0, character })
  Model { sources, max_clones, limits, actors }
}

pub fn Model.start(edit self) {
  @stop_all()
  @forget_play()
  for who in copy @actors { @begin(who, :started) }
}

// Only the clones' and activities' numbers, the events and the world carry over to a new play. Once
// this stage has been stopped and played out, that's also how one that follows it begins.
pub fn Model.forget_play(edit self) {
  self = Model {
    sources: @sources,
    max_clones: @max_clones,
    limits: @limits,
    actors: @actors,
    clones_made: @clones_made,
    activities_begun: @activities_begun,
    questions_asked: @questions_asked,
    endings: @endings,
    history: @history,
    reported: @reported,
  }
}

pub fn Model.stop_all(edit self) {
  for who in @actors.filter(actor => actor.clone > 0) { @delete(who) }
  for run in replace(edit @runs, []) { @cut_short(run) }
  @interrupted.clear()
  @sent.clear()
}

pub fn Model.broadcast(edit self, message: Int) {
  @sent.push(message)
  _ = @last_senders.swap_remove(message)
  @deliver()
}

pub fn Model.mark_done(edit self, activity: Int) -> Bool {
  for edit run in @runs {
    if edit run.under_way is some(doing) and doing.number == activity and doing.is_open {
      doing.is_open = false
      return true
    }
  }

  false
}

pub fn Model.play_frame(edit self) -> List<Happening> {
  @report_endings()
  @frame += 1
  @passes_in_frame = 0
  @interrupted.clear()
  @places_taken = @actors.count(who => who.clone > 0)
  for planned in in_turn_order(@runs.filter(run => @is_due(run))) {
    at = @find(planned.who, planned.script) else continue
    if @take_turn(@runs.remove(at)) is some(paused) { @runs.push(paused) }
    @report_endings()
  }

  @release(sent_before: @frame)
  @deliver()
  @report_endings()
  news = copy @history[@reported..]
  @reported = @history.size
  news
}

// Whether the script takes a turn in the frame that's about to start.
fn Model.is_due(self, run: Run) -> Bool {
  if run.in_line is not none { return @is_called(run) }
  run.waits_for is none and run.wakes_at <= @frame and run.under_way?.is_open != true
}

pub fn Model.user_of(self, line: Int) -> read Run? {
  @runs.first_where(run => run.under_way is some(doing) and doing.activity.line == line)
}

pub fn Model.number_in_line(self, run: Run) -> Size {
  @runs.count(other => other.in_line == run.in_line and other.joined_at <= run.joined_at)
}

pub fn Model.is_called(self, run: Run) -> Bool {
  run.in_line is some(line) and @user_of(line) is none and @number_in_line(run) == 1
}

pub fn in_turn_order(runs: [Run]) -> List<Run> {
  runs.sorted_by(run => (run.who.clone, run.who.character, run.script))
}

pub fn Model.find(self, who: Who, script: Int) -> Size? {
  @runs.find_where(run => run.who == who and run.script == script)
}

pub fn Model.listeners(self, message: Int) -> List<Run> {
  @runs.filter(run => @sources[run.script].hat == :heard(message))
}

fn Model.release(edit self, sent_before: Int) {
  for at in 0..@runs.size {
    message = @runs[at].waits_for else continue
    if @runs[at].sent_at < sent_before and @listeners(message).is_empty() {
      @runs[at].waits_for = none
    }
  }
}

fn Model.send(edit self, message: Int, sender: Run) {
  @sent.push(message)
  @last_senders[message] = (sender.who, sender.script)
}

fn Model.deliver(edit self) {
  for edit run in @runs {
    if run.waits_for is some(message) and @sent.has(message) { run.arrivals += 1 }
  }

  for message in replace(edit @sent, []) {
    for who in copy @actors { @begin(who, :heard(message)) }
  }

  @release(sent_before: @frame + 1)
}

fn Model.begin(edit self, who: Who, hat: Hat) {
  for script in 0..@sources.size {
    source = @sources[script]
    if source.character != who.character or source.hat != hat { continue }
    var run = Run { who, script, to_do: source.blocks }
    if @find(who, script) is some(at) {
      earlier = @runs.remove(at)
      @cut_short(earlier)
      run.restarts = earlier.restarts + Int(earlier.has_begun)
    } else if @interrupted.first_where(other => (other.who, other.script) == (who, script))
        is some(stopped) {
      run.restarts = stopped.restarts + 1
    }

    @runs.push(run)
    @has_finished[(who, script)] = false
  }
}

fn Model.clone(edit self, parent: Who) {
  if @places_taken == @max_clones { return @history.push(:clone_refused(parent)) }
  @places_taken += 1
  @clones_made += 1
  child = Who { clone: @clones_made, character: parent.character }
  @actors.push(child)
  @history.push(:cloned(parent, child))
  @begin(child, :cloned)
}

fn Model.delete(edit self, who: Who) {
  @actors.retain(actor => actor != who)
  @stop_scripts(who)
  @endings.push(((who.clone, who.character, @sources.size), :deleted(who)))
}

fn Model.stop_scripts(edit self, who: Who) {
  for run in @runs.filter(run => run.who == who) { @cut_short(run) }
  @runs.retain(run => run.who != who)
}

fn Model.cut_short(edit self, run: Run) {
  doing = run.under_way else return
  place = (run.who.clone, run.who.character, run.script)
  @endings.push((place, :cut_short(run.who, doing.activity.action, doing.number)))
}

fn Model.report_endings(edit self) {
  for (_, ending) in @endings.sorted_by(((place, _)) => place) { @history.push(ending) }
  @endings.clear()
}

fn Model.ask(edit self, who: Who, question: Int) -> Size {
  @questions_asked += 1
  max(number(@history.size, @questions_asked, who, question), 0)
}

fn Model.begin_activity(edit self, take run: Run, activity: Activity) -> Run {
  frames: Size? = match activity.length {
    :open => none
    :frames(count) => max(count, 1)
    :asked(question) => max(@ask(run.who, question), 1)
  }

  @activities_begun += 1
  @history.push(:begun(run.who, activity.action, @activities_begun, frames))
  doing = UnderWay { activity, number: @activities_begun, is_open: frames is none }
  Run { ..run, under_way: doing, wakes_at: @frame + (frames else 0) }
}

fn waits_or_stops(blocks: [Block]) -> Bool {
  blocks.any(block => match block {
    :wait(_) | :wait_asked(_) | :wait_until(_) | :activity(_) | :broadcast_and_wait(_) => true
    :delete_this_clone | :stop_this_script | :stop_all => true
    :repeat(times, body) => times > 0 and waits_or_stops(body)
    :repeat_asked(_, body) | :repeat_until(_, body) | :if_then(_, body) => waits_or_stops(body)
    :forever(body) | :all_at_once(body) => waits_or_stops(body)
    :if_else(_, body, otherwise) => waits_or_stops(body + otherwise)
    else => false
  })
}

fn Model.is_at_limit(self, kind: Loop, passes: Int) -> Bool {
  passes >= @limits.any_loop or (kind is :uncounted and passes >= @limits.uncounted)
}

fn Model.steps_in_frame(self) -> Int { @history[@reported..].size + @passes_in_frame }

// The run has been taken off the list. It's returned unless it has ended.
fn Model.take_turn(edit self, take run: Run) -> Run? {
  steps_before = @steps_in_frame()
  share = max((@limits.allowance - steps_before).floor_div(2), @limits.least_share)
  run.has_begun = true
  run.is_watching = false
  run.is_out_of_time = false
  if run.under_way.take() is some(doing) {
    @history.push(:finished(run.who, doing.activity.action, doing.number))
  }

  var passes = 0
  while not run.to_do.is_empty() {
    block = run.to_do.remove(0)
    event_count = @history.size
    var next = List<Block>()
    match block {
      :act(action) => @history.push(:acted(run.who, action))
      :wait(frames) => return Run { ..run, wakes_at: @frame + frames }
      :wait_asked(question) => next = [:wait(@ask(run.who, question))]
      :repeat_asked(question, body) => next = [:repeat(@ask(run.who, question), body)]
      :activity(activity) => {
        if run.in_line.take() is none and activity.line is some(line) {
          if @user_of(line) is not none or @runs.any(other => other.in_line == line) {
            @joins += 1
            return Run { ..run, to_do: [block] + run.to_do, in_line: line, joined_at: @joins }
          }
        }

        return @begin_activity(run, activity)
      }
      :repeat(times, body) => if times > 0 {
        next = body + [:end_of_pass(:counted), :repeat(times - 1, body)]
      }
      :forever(body) => {
        run.is_in_forever = true
        next =
          body + [:end_of_pass(if waits_or_stops(body) { :uncounted } else { :endless }), block]
      }
      :repeat_until(condition, body) => {
        if not answer(event_count, run.who, condition) {
          next = body + [:end_of_pass(:uncounted), block]
        }
      }
      :all_at_once(body) => {
        run.all_at_once_depth += 1
        next = body + [:end_of_all_at_once]
      }
      :end_of_all_at_once => run.all_at_once_depth -= 1
      :end_of_pass(kind) => {
        passes += 1
        @passes_in_frame += 1
        if run.all_at_once_depth == 0 or kind is :endless {
          next = [:wait(1)]
        } else if @is_at_limit(kind, passes) or @steps_in_frame() - steps_before >= share {
          return Run { ..run, is_out_of_time: true }
        }
      }
      :wait_until(condition) => {
        if not answer(event_count, run.who, condition) {
          return Run { ..run, to_do: [block] + run.to_do, is_watching: true }
        }
      }
      :if_then(condition, body) => if answer(event_count, run.who, condition) { next = body }
      :if_else(condition, body, otherwise) => {
        next = if answer(event_count, run.who, condition) { body } else { otherwise }
      }
      :broadcast(message) => @send(message, run)
      :broadcast_and_wait(message) => {
        @send(message, run)
        return Run { ..run, waits_for: message, sent_at: @frame, arrivals: 0 }
      }
      :clone_myself => @clone(run.who)
      :clone_of(character) => @clone(Who { clone: 0, character })
      :delete_this_clone => if run.who.clone > 0 {
        @delete(run.who)
        return none
      }
      :stop_this_script => return none
      :stop_other_scripts => {
        @interrupted.append(@runs.filter(other => other.who == run.who))
        @stop_scripts(run.who)
        @report_endings()
      }
      :stop_all => {
        @stop_all()
        return none
      }
    }

    run.to_do = next + run.to_do
  }

  @has_finished[(run.who, run.script)] = true
  none
}
