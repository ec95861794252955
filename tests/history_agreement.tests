// Compares two histories, mixed with direct edits, with the plain model.

import random
import ./pair { Call, Few, Pair }

test "two histories and direct edits agree with the model" (
  batch: Few,
  limit: Few,
  calls: List<Call>,
) {
  var pair = Pair.new(batch)
  for _ in 0..2 { pair.start_history(limit + 1) }
  for parent in [0, 0, 0, 2, 2] { _ = pair.append(parent) }
  for call in calls { pair.call_and_check(call) }
  pair.finish()
}

// The trees are small, so that steps often get in each other's way.
test "histories and the model agree when undo and redo are frequent" {
  var rng = random.new(each(0..30)), pair = Pair.new(each(0, 2, 64))
  for limit in [2, 6] { pair.start_history(limit) }
  for parent in [0, 0, 0, 2, 2] { _ = pair.append(parent) }
  for _ in 0..200 {
    pair.call_and_check(match rng.below(6) {
      0 => :direct(pair.random_forest_call(edit rng))
      1 | 2 => :first(pair.random_history_call(edit rng))
      else => :second(pair.random_history_call(edit rng))
    })
  }

  pair.finish()
}
