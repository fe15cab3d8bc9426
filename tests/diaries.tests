// An all-at-once block only changes where its script's turns end. So a random script leaves the
// same diary, of all that it does and asks, with those blocks and without them.

import random
import turns { Actor, Answerable, Event, World }
import ./model { Block, Source }
import ./story_builder { Handles, happening }
import ./story_writer { Mix, Writer, limits_for }

// A world's `holds` can't change it, so this one keeps its diary behind a port.
port Diary {
  note(entry: Str) -> Int
}

// Each answer depends only on how many entries came before it.
type Notebook { entries: List<Text> = [] }

Notebook is Diary {
  fn note(edit self, entry: Str) -> Int {
    @entries.push(entry)
    var rng = random.new(u64(@entries.size))
    rng.below(5) - 1
  }
}

type Diarist {}
type Question { id: Int }

fn question(id: Int) -> Question { Question { id } }

Diarist is World<Int, Int> {
  fn apply(edit self, event: Event<Int>) { _ = Diary.note("{happening(event)}") }
  fn holds(self, _actor: Actor, condition: Int) -> Bool { Diary.note("whether {condition}") > 1 }
}

Question is Answerable<Diarist> {
  fn answer(self, _actor: Actor, edit _diarist: Diarist) -> Int { Diary.note("how many {@id}") }
}

fn without_all_at_once(blocks: [Block]) -> List<Block> {
  var plain = List<Block>()
  for block in blocks {
    plain.append(match block {
      :all_at_once(body) => without_all_at_once(body)
      :repeat(times, body) => [:repeat(times, without_all_at_once(body))]
      :repeat_asked(id, body) => [:repeat_asked(id, without_all_at_once(body))]
      :forever(body) => [:forever(without_all_at_once(body))]
      :repeat_until(condition, body) => [:repeat_until(condition, without_all_at_once(body))]
      :if_then(condition, body) => [:if_then(condition, without_all_at_once(body))]
      :if_else(condition, body, other) => [
        :if_else(condition, without_all_at_once(body), without_all_at_once(other)),
      ]
      else => [block]
    })
  }

  plain
}

const diary_size = 100

// The first events, conditions and questions of a script that has the stage to itself.
fn diary_of(blocks: [Block], limits: turns.PassLimits) -> List<Text> {
  var story = turns.Story<Int, Int, Question>.new()
  _ = Handles.new(edit story, [Source { character: 0, hat: :started, blocks }], question)
  var stage = turns.Stage.new(story, max_clones: 3, pass_limits: limits)
  var notebook = Notebook {}, world = Diarist {}, quiet_frames = 0
  stage.start()

  // An endless loop may have nothing in it to write down.
  while stage.is_running() and notebook.entries.size < diary_size and quiet_frames < 500 {
    size = notebook.entries.size
    with Diary = edit notebook {
      for event in stage.play_frame_in(edit world) {
        if event is :begun(_, _, number, _) { _ = stage.mark_done(number) }
      }
    }

    quiet_frames = if notebook.entries.size == size { quiet_frames + 1 } else { 0 }
  }

  copy notebook.entries.first_items(diary_size)
}

test "a script does and asks the same things in the same order without its all-at-once blocks" {
  seed = each(0..1000)
  mix = Mix { has_activities: true, has_all_at_once: true, has_small_allowance: each(false, true) }
  var writer = Writer { rng: random.new(u64(seed)), mix }
  blocks = writer.blocks(0) + [:all_at_once(writer.blocks(0))] + writer.blocks(0)
  limits = limits_for(u64(seed), mix)
  expect diary_of(blocks, limits) == diary_of(without_all_at_once(blocks), limits)
}
