import system { FakeLog, FakeStdout }

test "the owl waits for the dog, says why, and goes on after the whistle" {
  var stdout = FakeStdout.new()
  with Console = edit stdout, Log = FakeLog.new() { main() }
  expect stdout.out.utf8_lossy().lines() == [
    "1  Owl: Dance!",
    "2  Cat takes a step.",
    "2  Dog: Woof!",
    `     (Owl's "host" broadcast "dance" and is waiting for Cat's "stroll" and Dog's "spin" (which is in a forever loop) to finish.)`,
    `     (Dog's "spin" is waiting for 1 more frame.)`,
    `     (Frog's "lurk" is waiting until the cat is at the pond.)`,
    "3  Cat takes a step.",
    "4  Cat takes a step.",
    "4  Frog clone 1 appears.",
    "4  Frog clone 2 appears.",
    "5  Dog: Woof!",
    "5  Frog clone 1: Splash!",
    "5  Frog clone 2: Splash!",
    "6  Frog clone 1 vanishes.",
    "6  Frog clone 2 vanishes.",
    `     (Owl's "host" broadcast "dance" and is waiting for Dog's "spin" (which is in a forever loop) to finish.)`,
    "8  Dog: Woof!",
    "8  Dog: Oh, all right.",
    "9  Owl: Bravo!",
  ]
}
