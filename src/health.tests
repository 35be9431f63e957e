// A write that gets 503, or a trial and the writes that get 503 while it runs. Each Bool of a write
// is true if it reached the disk.
type Step = write(Bool) | trial(writes: List<Bool>, was_saved: Bool)

fn write_event(reached_disk: Bool) -> Event {
  if reached_disk { :write_broke } else { :write_refused }
}

test "health goes by the last word from the disk, and every failed write gets a later trial" (
  steps: List<Step>,
) {
  var status = SavingStatus(), disk_works = true, has_untried_write = false
  for step in steps {
    match step {
      :write(reached_disk) => {
        status.note(write_event(reached_disk))
        if reached_disk { disk_works = false }
        has_untried_write = true
      }
      :trial(writes, was_saved) => {
        status.note(:trial_began)
        expect status.is_healthy() == disk_works
        for reached_disk in writes {
          status.note(write_event(reached_disk))
          if reached_disk { disk_works = false }
          expect status.is_healthy() == disk_works
        }

        status.note(if was_saved { :trial_passed } else { :trial_failed })
        disk_works = was_saved
        has_untried_write = not writes.is_empty()
      }
    }

    expect status.is_healthy() == disk_works
    expect status.needs_trial() == (has_untried_write or not disk_works)
  }
}
