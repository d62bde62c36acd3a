// Lets cores take turns in a fixed order, as numbered tickets do at a counter.
import shared_memory { Words }
import tasks

// Turns usually come within microseconds, which is much less than it takes to wake a core. This
// many looks take about as long as a chunk's work does.
const looks_before_sleeping = 500

const turn_ended = tasks.Notify.new()

// Positions in the words. Waiting cores watch the last two, so those have their own cache line.
const numbers_taken = 0
const turns_ended = 16
const sleepers = 17
const word_count = 32

// The wait was given up because another core failed.
pub data Canceled {}

pub type Turns { words: Words } where words.size == word_count

pub fn Turns.new() -> Turns {
  words = shared_memory.new_words(word_count) else panic("there's memory for a few words")
  Turns { words }
}

// Numbers count up from 0.
pub fn Turns.take_number(self) -> u64 { @words.add(numbers_taken, 1) }

// Returns once the turns of all smaller numbers have ended.
pub fn Turns.wait_for(self, number: u64) {
  for _ in 0..looks_before_sleeping {
    if @words.get(turns_ended) == number { return }
    shared_memory.pause()
  }

  // A turn that ends after this sees the sleeper, and one that ended before is seen by the test.
  _ = @words.add(sleepers, 1)
  has_come = turn_ended.wait_until(() => @words.get(turns_ended) == number)
  _ = @words.add(sleepers, u64.wrap(-1))
  if not has_come { fail Canceled {} }
}

pub fn Turns.end_turn(self) {
  _ = @words.add(turns_ended, 1)
  if @words.get(sleepers) > 0 { turn_ended.wake_all() }
}
