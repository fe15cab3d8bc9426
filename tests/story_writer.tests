// Writes random stories, as the model's trees of blocks, and picks what a program does with them.

import random
import turns
import ./model { Activity, Block, Hat, Source }

// With so few, scripts often get in each other's way.
pub const character_count = 3
pub const message_count = 3
pub const line_count = 2

// What a story and its playing have beyond the basic blocks and calls. Each one that's left out
// makes more room for the rest.
pub data Mix {
  has_activities: Bool = false,  // These bring lines, questions and `mark_done` with them.
  has_all_at_once: Bool = false,
  has_small_allowance: Bool = false,
  has_changeovers: Bool = false,
}

// Actions are numbered in the order that they're written, across the whole story.
pub data Writer { rng: random.Rng, mix: Mix, actions_written: Int = 0 }

pub fn Writer.blocks(edit self, depth: Int) -> List<Block> {
  var blocks = List<Block>()
  for _ in 0..@rng.below(if depth == 0 { 7 } else { 4 }) { blocks.push(@block(depth)) }
  blocks
}

fn Writer.block(edit self, depth: Int) -> Block {
  if @mix.has_all_at_once and depth < 3 {
    match @rng.below(10) {
      0..=1 => return :all_at_once(@blocks(depth))
      2 => return :repeat(@rng.below(5), @blocks(depth + 1))
      3 => return :repeat_until(@rng.below(3), @blocks(depth + 1))
      else => {}
    }
  }

  if @mix.has_activities {
    match @rng.below(20) {
      0..=5 => return :activity(@activity())
      6 => return :wait_asked(@rng.below(3))
      7 if depth < 3 => return :repeat_asked(@rng.below(3), @blocks(depth + 1))
      else => {}
    }
  }

  match @rng.below(if depth < 3 { 100 } else { 75 }) {
    0..=29 => {
      @actions_written += 1
      :act(@actions_written)
    }
    30..=37 => :wait(@rng.below(4))
    38..=40 => :wait_until(@rng.below(3))
    41..=47 => :broadcast(@rng.below(message_count))
    48..=57 => :broadcast_and_wait(@rng.below(message_count))
    58..=61 => :clone_myself
    62..=64 => :clone_of(@rng.below(character_count))
    65..=69 => :delete_this_clone
    70..=71 => :stop_this_script
    72..=73 => :stop_other_scripts
    74 => :stop_all
    75..=84 => :repeat(@rng.below(4), @blocks(depth + 1))
    85..=89 => :forever(@blocks(depth + 1))
    90..=92 => :repeat_until(@rng.below(3), @blocks(depth + 1))
    93..=95 => :if_then(@rng.below(3), @blocks(depth + 1))
    else => :if_else(@rng.below(3), @blocks(depth + 1), @blocks(depth + 1))
  }
}

fn Writer.activity(edit self) -> Activity {
  @actions_written += 1
  length: model.Length = match @rng.below(3) {
    0 => :open
    1 => :frames(@rng.below(4))
    else => :asked(@rng.below(3))
  }

  line: Int? = if @rng.below(3) == 0 { none } else { @rng.below(line_count) }
  Activity { action: @actions_written, length, line }
}

pub fn Writer.story(edit self) -> List<Source> {
  var sources = List<Source>()
  for character in 0..character_count {
    for _ in 0..@rng.below(5) {
      hat: Hat = match @rng.below(5) {
        0..=1 => :started
        2 => :cloned
        else => :heard(@rng.below(message_count))
      }

      sources.push(Source { character, hat, blocks: @blocks(0) })
    }
  }

  sources
}

// What a program does next with its stage.
pub type Call = start | stop_all | broadcast | play_frame | mark_done

// Each call comes up in proportion to its weight.
const basic_calls: List<(Call, Int)> = [
  (:start, 2),
  (:stop_all, 1),
  (:broadcast, 6),
  (:play_frame, 51),
]

// These are added for activities. The extra broadcasts cut more of them short.
const activity_calls: List<(Call, Int)> = [(:broadcast, 6), (:mark_done, 19)]

pub fn Writer.call(edit self) -> Call {
  calls = if @mix.has_activities { basic_calls + activity_calls } else { basic_calls }
  var roll = @rng.below(calls.sum(((_, weight)) => weight))
  for (call, weight) in calls {
    if roll < weight { return call }
    roll -= weight
  }

  panic("the roll is below the total of the weights")
}

// These limits are low enough that some turns reach each of them. A small allowance ends many turns
// before the other limits can, so it's optional.
pub fn limits_for(seed: u64, mix: Mix) -> turns.PassLimits {
  limits = turns.PassLimits { uncounted: Size(seed % 11), any_loop: Size(seed % 29) }
  if not mix.has_small_allowance { return limits }
  turns.PassLimits { ..limits, allowance: Size(seed % 41), least_share: Size(seed % 7) }
}
