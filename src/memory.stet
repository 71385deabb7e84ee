// Keeping enough memory free for the reads.
//
// The store refuses writes once 75% of the limit is in use, and from there on a request is allowed
// less and less, until at 84% a ranking no longer fits. That counts the cache of the jobs on disk,
// which is empty after a restart, and grows to an eighth of the limit as they're read or compared.
// So history has to stop an eighth sooner than the store would stop it.
import error
import serving
import ./receipts { Outcomes }

pub type Room = for_new_jobs | for_repeats | for_no_report

pub fn room() -> Room {
  // Data that was saved before there was a limit of 62% may have left no room for the cache.
  if serving.lasts_past(80, 0) { return :for_no_report }
  if serving.lasts_past(62, 0) { :for_repeats } else { :for_new_jobs }
}

// Records a report, and fails with 507 if there's no room for it. Only recording it shows whether
// it has a new job, so the caller has to discard its changes after a failure. With no room even for
// repeats it isn't begun, since comparing its jobs would fill the cache.
pub fn Room.admit(self, record_report: fn() -> Outcomes fails error.Error) -> Outcomes {
  if self is :for_no_report { fail full() }
  outcomes = record_report()
  if self is :for_repeats and outcomes.recorded() > 0 { fail full() }
  outcomes
}

// This is what the store itself answers when it's full.
fn full() -> error.Error {
  error.with_client_message(
    error.new(507, "the rest of the memory is kept for reads", code: "memory"),
    "there's no room to save it",
  )
}
