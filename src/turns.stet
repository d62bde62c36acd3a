// Lets cores take turns in a fixed order, as numbered tickets do at a counter.
import tasks

// Turns usually come within microseconds, which is much less than it takes to wake a core. This
// many looks take about as long as a chunk's work does.
const looks_before_sleeping = 500

const turn_ended = tasks.Notify.new()

// The turn will never come, because the turns were closed or another core failed.
pub data NoTurn {}

pub port type Turns { taken: Size = 0, ended: Size = 0, is_closed: Bool = false }

pub fn Turns.new() -> Turns { Turns {} }

// Numbers count up from 0.
pub fn Turns.take_number(edit self) -> Size {
  number = @taken
  @taken += 1
  number
}

pub fn Turns.has_come(self, number: Size) -> Bool { @ended == number and not @is_closed }

internal fn Turns.is_decided(self, number: Size) -> Bool { @ended >= number or @is_closed }

pub fn Turns.end_turn(edit self) uses tasks {
  @ended += 1
  turn_ended.wake_all()
}

// Ends the caller's turn, and makes it the last.
pub fn Turns.close(edit self) uses tasks {
  @is_closed = true
  turn_ended.wake_all()
}

// Returns once the turns of all smaller numbers have ended.
pub fn wait_for(turns: port Turns, number: Size) {
  for _ in 0..looks_before_sleeping {
    if turns.has_come(number) { return }
  }

  _ = turn_ended.wait_until(() => turns.is_decided(number))
  if not turns.has_come(number) { fail NoTurn {} }
}
