import system { FakeLog, FakeStdout }

test "the owl waits for the dog, says why, and goes on after the whistle, as the frogs dive in turn" {
  var stdout = FakeStdout.new()
  with Console = edit stdout, Log = FakeLog.new() { main() }
  expect stdout.out.utf8_lossy().lines() == [
    "1  Owl: Dance!",
    "2  Cat takes a step.",
    "2  Dog: Woof!",
    "2  Dog begins a twirl.",
    `     (Owl's "host" broadcast "dance" and is waiting for Cat's "stroll" and Dog's "spin" (which is in a forever loop) to finish.)`,
    `     (Dog's "spin" is waiting 1 more frame for "twirl" to finish.)`,
    `     (Frog's "lurk" is waiting until the cat is at the pond.)`,
    "3  Cat takes a step.",
    "4  Cat takes a step.",
    "4  Dog finishes a twirl.",
    "4  Frog clone 1 appears.",
    "5  Dog: Woof!",
    "5  Dog begins a twirl.",
    "5  Frog clone 2 appears.",
    "5  Frog clone 1 begins a dive.",
    "6  Frog clone 3 appears.",
    "7  Dog finishes a twirl.",
    "7  Frog clone 1 finishes a dive.",
    "7  Frog clone 1 vanishes.",
    `     (Owl's "host" broadcast "dance" and is waiting for Dog's "spin" (which is in a forever loop) to finish.)`,
    `     (Frog clone 3's "leap" is number 2 in line for "the pond".)`,
    "8  Dog: Woof!",
    "8  Dog begins a twirl.",
    "8  Dog: Oh, all right.",
    "8  Dog breaks off a twirl.",
    "8  Frog clone 2 begins a dive.",
    "9  Owl: Bravo!",
    "9  Frog clone 2 finishes a dive.",
    "9  Frog clone 2 vanishes.",
    "10  Frog clone 3 begins a dive.",
    "11  Frog clone 3 finishes a dive.",
    "11  Frog clone 3 vanishes.",
  ]
}
