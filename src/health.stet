// The health check, which fails while the data can't be saved.
//
// Replies alone don't show that. A write can also get 503 from a server that's merely busy, and one
// that changes nothing can succeed without the disk. So after a write gets 503, the desk tries a
// save of its own, and keeps trying until one works.
import error
import tasks
import server/http
import server/rules
import ./state { database }

// Often enough for the check to be right within a second, though its answer is reused for 250 ms.
const time_between_trials = 400ms

const write_failed = tasks.Notify.new()

// `is_in_doubt` is true if a write has got 503 since the last trial began.
pub data SavingStatus { is_working: Bool = true, is_in_doubt: Bool = false }

pub locked port Saving = SavingStatus { works, doubt, start_trial, end_trial }

pub fn SavingStatus.works(self) -> Bool { @is_working }

// A write that may have been saved got as far as the disk, so that isn't left to a trial, which a
// failing disk may take long to finish.
pub fn SavingStatus.doubt(edit self, may_be_saved: Bool) {
  if may_be_saved { @is_working = false }
  @is_in_doubt = true
  write_failed.wake_all()
}

// Returns false if there's no need for one.
pub fn SavingStatus.start_trial(edit self) -> Bool {
  replace(edit @is_in_doubt, false) or not @is_working
}

pub fn SavingStatus.end_trial(edit self, was_saved: Bool) { @is_working = was_saved }

pub fn add_check(edit router: http.Router<Text>) {
  router.health("/healthz", () => Saving.works())
  router.background(run_trials)
}

// Makes the reply to every request that fails, so no route's failure to save is missed.
pub fn note_and_reply(request: http.Request, failure: error.Error) -> http.Response {
  if failure.status == 503 and request.method is "POST" | "PUT" | "DELETE" {
    Saving.doubt(not failure.had_no_effect())
  }

  http.coded_errors(request, failure)
}

fn run_trials() {
  while write_failed.wait_until(forever, () => Saving.start_trial()) {
    Saving.end_trial(can_save())
    if tasks.sleep(time_between_trials) is not :woke { return }
  }
}

// The store saves the last id that it made, so this goes to the disk without changing any row.
fn can_save() -> Bool {
  _ = database.change(rules.no_caller(), (_, tx) => tx.new_id()) catch _ { return false }
  true
}
