// Pads a labeler's wait for their answers to be saved, so that it doesn't say whether their page
// had a test.

// A vote is saved with all of its item's others, and in a large team a test has far more than a
// real item. That adds up to half a millisecond to a save of about one.
const least_answer_wait = 3ms

// A slow disk or a busy server can take a save past that. This then blurs what's left to see.
const most_extra_wait = 4ms

// Call this after the write and not in it, or other writers would wait too.
pub fn hide_save_time(began: MonotonicTime) {
  left = max(least_answer_wait - (Clock.monotonic() - began), 0s)
  _ = Timer.sleep(left + Random.below(most_extra_wait.micros()) * 1us)
}
