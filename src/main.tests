// Runs the real main on a simulated machine. The tests that do so are in end_to_end/, with a file
// for each subject, and what they share is in end_to_end/helpers/. Their table is in the folder t.
import system { FakeStdout }
import server/scenarios

pub fn on_new_machine(scene: fn()) { scenarios.run(main, autostart: false, scene) }

// With these, a few keys take the paths that a few million would.
pub const tiny_sizes = Sizes {
  batch_piece: 24,
  batch_memory: 40,
  batch_stage: 100,
  part_count: 16,
  job_changes: 2,
  job_bytes: 40,
  keys_piece: 24,
  min_round: 1,
  min_round_memory: 600,
  max_round_memory: 600,
}

// The size of the pieces that the program cuts its work into.
pub type Pieces = usual | tiny

pub fn on_machine_with(sizes: Sizes, scene: fn()) {
  scenarios.run(() => main_with(sizes), autostart: false, scene)
}

pub fn on_new_machine_in(pieces: Pieces, scene: fn()) {
  match pieces {
    :usual => on_new_machine(scene)
    :tiny => on_machine_with(tiny_sizes, scene)
  }
}

test "no mark follows output that was lost, since it could finish half a record"
    with Stdout, Console = FakeStdout.new() {
  Stdout.flush.answer_next(:failed(:full))
  mark_incomplete()
  expect Stdout.write_unbuffered never called and Stdout.write never called
}
