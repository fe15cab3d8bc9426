// What each explanation should say, word for word, worked out from the model alone. Characters,
// scripts, messages and lines are named by a letter and their number, and so are activities, by
// their action's.

import ./model { Model, Run, Who }

// For a script that's running, this many frames go by before its next turn.
pub fn frames_asleep(plain: Model, run: Run) -> Size { max(run.wakes_at - plain.frame - 1, 0) }

pub fn explain(plain: Model, who: Who, script: Int) -> Text {
  name = name_of(who, script)
  at = plain.find(who, script) else return "{name} {why_idle(plain, who, script)}."
  run = plain.runs[at]
  "{name} {doing(plain, run)}.{why_restarted(plain, run)}{why_held_up(plain, run)}"
}

fn name_of(who: Who, script: Int) -> Text {
  clone: Text = if who.clone > 0 { " clone {who.clone}" } else { "" }
  "C{who.character}{clone}'s \"S{script}\""
}

fn why_idle(plain: Model, who: Who, script: Int) -> Text {
  if plain.has_finished.get((who, script)) is some(has_finished) {
    return if has_finished { "has finished" } else { "was stopped" }
  }

  match (plain.sources[script].hat, who.clone > 0) {
    (:started, false) => "is waiting for the story to start"
    (:started, true) => "only runs for the original"
    (:cloned, false) => "only runs for clones"
    (:cloned, true) => panic("a clone starts these scripts when it's made")
    (:heard(message), _) => "is waiting to hear \"M{message}\""
  }
}

fn doing(plain: Model, run: Run) -> Text {
  if run.waits_for is some(message) {
    return "broadcast \"M{message}\" and is waiting for {listeners(plain, message)} to finish"
  }

  if run.is_out_of_time {
    return "ran out of time in an all-at-once loop, and goes on in the next frame"
  }

  if run.is_watching and run.to_do[0] is :wait_until(condition) {
    return "is waiting until {condition}"
  }

  if run.in_line is some(line) and not plain.is_called(run) {
    place = "is number {plain.number_in_line(run)} in line for \"L{line}\""
    user = plain.user_of(line) else return place
    return "{place}, which {name_of(user.who, user.script)} is using"
  }

  if run.under_way is some(current) {
    label = "\"A{current.activity.action}\""
    if current.is_open { return "is waiting for {label} to finish" }
    match frames_asleep(plain, run) {
      0 => {}
      1 => return "is waiting 1 more frame for {label} to finish"
      frames => return "is waiting {frames} more frames for {label} to finish"
    }
  }

  match frames_asleep(plain, run) {
    0 => "takes a turn in the next frame"
    1 => "is waiting for 1 more frame"
    frames => "is waiting for {frames} more frames"
  }
}

fn listeners(plain: Model, message: Int) -> Text {
  match model.in_turn_order(plain.listeners(message)).map(run => listener(run)) {
    [] => panic("nobody waits for listeners that are all done")
    [a] => a
    [a, b] => "{a} and {b}"
    [a, b, c] => "{a}, {b} and {c}"
    [a, b, c, _] => "{a}, {b}, {c} and 1 more script"
    all => "{all[0]}, {all[1]}, {all[2]} and {all.size - 3} more scripts"
  }
}

fn listener(run: Run) -> Text {
  name = name_of(run.who, run.script)
  if run.is_in_forever { return "{name} (which is in a forever loop)" }
  if run.restarts >= 2 { "{name} (which has started over {run.restarts} times)" } else { name }
}

fn why_restarted(plain: Model, run: Run) -> Text {
  if run.restarts == 0 { return "" }
  :heard(message) = plain.sources[run.script].hat else panic("only a listener starts over")
  times: Text = if run.restarts == 1 { "1 time" } else { "{run.restarts} times" }
  " It has started over {times} without finishing, because each \"M{message}\" sends it back to "
    + "the top. The last one came from {last_sender(plain, message)}."
}

fn why_held_up(plain: Model, run: Run) -> Text {
  message = run.waits_for else return ""
  if run.arrivals < 3 { return "" }
  " While it has been waiting, \"M{message}\" has arrived {run.arrivals - 1} more times and "
    + "started the listeners again. The last one came from {last_sender(plain, message)}."
}

fn last_sender(plain: Model, message: Int) -> Text {
  (who, script) = plain.last_senders.get(message) else return "outside the story"
  name_of(who, script)
}
