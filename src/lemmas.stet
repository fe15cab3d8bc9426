// Steps for the prover.

part of turns

proof fn count_tells_if_any_runs<Action: Owned + Copy, Condition: Owned + Copy>(
  kernel: Kernel<Action, Condition>,
  story: Story<Action, Condition>,
) {
  claim every message in 0..kernel.channels.size {
    kernel.listener_count(story, message) >= 0
      and (kernel.listener_count(story, message) > 0) == kernel.has_running_listener(story, message)
  }
}
