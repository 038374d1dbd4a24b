import sim
import tasks

// Returns how much is counted of ten turns, each of which runs and then is stopped for this long.
fn ten_turns(running: Duration, stopped: Duration) -> Duration {
  sim.set_max_delay(0ms)
  var clock = HostClock.new()
  start = clock.now
  for _ in 0..10 {
    _ = tasks.sleep(running)
    clock.stop_during(() => { _ = tasks.sleep(stopped) })
    clock.tick()
  }

  clock.now - start
}

test "no wait for a slow terminal counts, however short" {
  expect ten_turns(40ms, each(0ms, 30ms, 1h)) == 400ms
}

test "any other stall counts a little, so that even an overloaded host resets" {
  expect ten_turns(each(100ms, 1h), 0ms) == 1s
}
