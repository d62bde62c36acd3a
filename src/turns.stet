// Lets cores take turns in a fixed order, as numbered tickets do at a counter.
import shared_memory { Words }
import tasks

// Turns usually come within microseconds, which is much less than it takes to wake a core. This
// many looks take about as long as a chunk's work does.
const looks_before_sleeping = 500

const turn_ended = tasks.Notify.new()

// Positions in the words. Waiting cores watch the last two, so those have their own cache line.
const numbers_taken = 0
const turns_ended = 16
const sleepers = 17
const word_count = 32

// A count of turns that no run reaches.
const closed = u64.max_value()

// The turn will never come, because the turns were closed or another core failed.
pub data NoTurn {}

pub type Turns { words: Words } where words.size == word_count

pub fn Turns.new() -> Turns {
  words = shared_memory.new_words(word_count) else panic("there's memory for a few words")
  Turns { words }
}

// Numbers count up from 0.
pub fn Turns.take_number(self) -> u64 { @words.add(numbers_taken, 1) }

pub fn Turns.has_come(self, number: u64) -> Bool { @words.get(turns_ended) == number }

// Returns once the turns of all smaller numbers have ended.
pub fn Turns.wait_for(self, number: u64) {
  var looks = 0
  while looks < looks_before_sleeping and @words.get(turns_ended) < number {
    shared_memory.pause()
    looks += 1
  }

  if looks == looks_before_sleeping {
    // A turn that ends after this sees the sleeper, and one that ended before is seen by the test.
    _ = @words.add(sleepers, 1)
    _ = turn_ended.wait_until(() => @words.get(turns_ended) >= number)
    _ = @words.add(sleepers, u64.wrap(-1))
  }

  if not @has_come(number) { fail NoTurn {} }
}

fn Turns.wake_sleepers(self) {
  if @words.get(sleepers) > 0 { turn_ended.wake_all() }
}

pub fn Turns.end_turn(self) {
  _ = @words.add(turns_ended, 1)
  @wake_sleepers()
}

// Ends the caller's turn, and makes it the last.
pub fn Turns.close(self) {
  _ = @words.swap(turns_ended, closed)
  @wake_sleepers()
}
