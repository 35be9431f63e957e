// The health check, which fails while the data can't be saved.
//
// Replies alone don't show that. A write can also get 503 from a server that's merely busy, and one
// that changes nothing can succeed without the disk. So after a write gets 503, the desk tries a
// save of its own, and keeps trying until one works.
import error
import tasks
import server/http
import server/rules
import ./state { database }

// Often enough for the check to be right within a second, though its answer is reused for 250 ms.
const time_between_trials = 400ms

const condition_changed = tasks.Notify.new()

// The check passes while saving is `working` or only `in_doubt`. It's `retrying` while a trial
// tests whether it's still `broken`.
table Condition | is_healthy: Bool | needs_trial: Bool {
  working       | true             | false
  in_doubt      | true             | true
  broken        | false            | true
  retrying      | false            | true
}

// A write that got 503 is `write_refused` if it had no effect, which may only mean that the server
// is busy. Otherwise it got as far as the disk, and is `write_broke`.
pub type Event = write_refused | write_broke | trial_began | trial_passed | trial_failed

// A write that broke doesn't wait for a trial, which a failing disk may take long to finish. A
// trial only speaks for the writes from before it began, so any that fails meanwhile calls for
// another.
table next_condition(condition: Condition, event: Event) -> Condition {
  _                     | :write_broke or :trial_failed => :broken
  :working or :in_doubt | :write_refused                => :in_doubt
  :broken or :retrying  | :write_refused                => :broken
  :working or :in_doubt | :trial_began                  => :working
  :broken or :retrying  | :trial_began                  => :retrying
  :working or :retrying | :trial_passed                 => :working
  :in_doubt or :broken  | :trial_passed                 => :in_doubt
}

pub type SavingStatus { condition: Condition = :working }

pub locked port Saving = SavingStatus { is_healthy, needs_trial, note }

pub fn SavingStatus.new() -> SavingStatus { SavingStatus {} }

pub fn SavingStatus.is_healthy(self) -> Bool { @condition.is_healthy }

pub fn SavingStatus.needs_trial(self) -> Bool { @condition.needs_trial }

pub fn SavingStatus.note(edit self, event: Event) {
  @condition = next_condition(@condition, event)
  condition_changed.wake_all()
}

pub fn add_check(edit router: http.Router<Text>) {
  router.health("/healthz", () => Saving.is_healthy())
  router.background(run_trials)
}

// Makes the reply to every request that fails, so no route's failure to save is missed.
pub fn note_and_reply(request: http.Request, failure: error.Error) -> http.Response {
  if failure.status == 503 and request.method is "POST" | "PUT" | "DELETE" {
    Saving.note(if failure.had_no_effect() { :write_refused } else { :write_broke })
  }

  http.coded_errors(request, failure)
}

fn run_trials() {
  while condition_changed.wait_until(forever, () => Saving.needs_trial()) {
    Saving.note(:trial_began)
    Saving.note(if can_save() { :trial_passed } else { :trial_failed })
    if tasks.sleep(time_between_trials) is not :woke { return }
  }
}

// The store saves the last id that it made, so this goes to the disk without changing any row.
fn can_save() -> Bool {
  _ = database.change(rules.no_caller(), (_, tx) => tx.new_id()) catch _ { return false }
  true
}
