// Surveys a large sweep on another core, so that typing never waits for the count.
import cores
import tasks
import ./survey { Outcome, Request }

const request_changed = tasks.Notify.new()

pub shared port Surveyor = Mailbox { ask, waiting_request, answer }

// Only the latest request matters, since each edit makes the ones before it stale.
pub type Mailbox { request: Request? = none, outcome: Outcome? = none }

pub fn Mailbox.new() -> Mailbox { Mailbox {} }

// Returns the request's outcome once it's known. Asking for none stops any work that's under way.
pub fn Mailbox.ask(edit self, request: Request?) -> Outcome? {
  if request?.revision != @request?.revision {
    (@request, @outcome) = (request, none)
    request_changed.wake_all()
  }

  @outcome
}

pub fn Mailbox.waiting_request(self) -> Request? {
  if @outcome is none { @request } else { none }
}

pub fn Mailbox.answer(edit self, revision: Int, take outcome: Outcome) {
  if @request?.revision == revision { @outcome = outcome }
}

// Answers requests until it's canceled.
pub fn serve() {
  while request_changed.wait_for_item(() => Surveyor.waiting_request()) is :ok(request) {
    finished = tasks.cancel_when(
      () => cores.compute(() => Outcome.of(request.sweep, request.exports)),
      () => _ =
        request_changed.wait_until(() => Surveyor.waiting_request()?.revision != request.revision),
    )

    if finished is some(outcome) { Surveyor.answer(request.revision, outcome) }
  }
}
