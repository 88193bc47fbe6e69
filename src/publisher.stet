// Publishes finished indexes in a task of its own, so that the cores go on while the disk syncs.
//
// All of a build's progress is reported through here too, which keeps it in order.
import io
import queue { Queue }
import tasks
import ./planning/planner { Scan }
import ./progress
import ./schema { Definition }
import ./statements/sql { Request }
import ./storage/database { Editor }
import ./uniqueness { Outcome }

const max_waiting_count = 32

pub type Event =
  | scanning(Scan)
  | scanning_again(Definition, progress.Reason)
  | finished(Definition, Outcome)
  | grown(Text)  // This draft is worth syncing now, to leave less for when it's published.
  | catch_up     // Telling this waits until the earlier events have been handled.

type Ending<T, E> = done(T) | failed(E)

// Runs `work`, and handles the events that it tells meanwhile. Even if it fails, whatever it had
// finished is published. `requests` are the indexes that it's to build.
pub fn alongside<T: Owned, E>(
  editor: Editor,
  requests: [Request],
  work: fn(fn(take Event) fails io.Error) -> T fails E,
) -> T fails E | io.Error {
  (ending, _) = Queue<Event>.new(max_waiting_count).with_handle(events => {
    Queue<Bool>.new(1).with_handle(
      replies => tasks.all(
        () => {
          ended = Ending<T, E>.done(work((take event) => {
            awaits_reply = event is :catch_up
            if not queue.put(events, event) or (awaits_reply and queue.pop(replies) is not :ok(_)) {
              fail editor.scratch.error("", :canceled)
            }
          })) catch failure {
            :failed(failure)
          }

          queue.close(events)
          ended
        },
        () => handle_all(editor, requests, events, replies),
      )
    )
  })

  match take ending {
    :done(result) => result
    :failed(failure) => fail failure
  }
}

// The user has been told that this index is published, or that it has failed.
spec fn is_settled(request: Request) -> Bool {
  (any progress.published(index) returned _ { index.definition == request.definition })
    or any progress.failed(index, _) returned _ { index == request.definition }
}

// The events were put in order by another task, so that order is checked again here.
fn handle_all(
  editor: Editor,
  requests: [Request],
  events: fn(take queue.Request<Event>) -> queue.Response<Event>,
  replies: fn(take queue.Request<Bool>) -> queue.Response<Bool>,
) {
  // No index is published while a more useful one is still waiting.
  claim before Editor.publish(_, draft) {
    any request in requests {
      request.definition == draft.summary.definition
        and every other in requests { other.priority <= request.priority or is_settled(other) }
    }
  }

  var waiting = copy requests
  while queue.pop(events) is :ok(event) {
    invariant every request in waiting { requests.has(request) }
    invariant every request in requests { waiting.has(request) or is_settled(request) }

    if event is :finished(index, outcome) { cross_off(edit waiting, index, outcome) }
    handle(editor, event)
    if event is :catch_up { _ = queue.put(replies, true) }
  }
}

fn cross_off(edit waiting: List<Request>, index: Definition, outcome: Outcome) {
  if outcome is :built(draft) and draft.summary.definition != index {
    panic("a draft holds the index that it was built for")
  }

  at = waiting.find_where(request => request.definition == index)
    else panic("an index that was asked for is finished once")
  if waiting.any(other => other.priority > waiting[at].priority) {
    panic("indexes are finished in order of priority")
  }

  waiting.remove(at)
}

fn handle(editor: Editor, event: Event) {
  // It publishes the draft that was built, and says so only once that very one is durable.
  claim before Editor.publish(_, draft) { event is :finished(_, :built(built)) and built == draft }
  claim before progress.published(summary) {
    last Editor.publish(_, draft) returned _ and draft.summary == summary
  }

  match event {
    :scanning(scan) => progress.scanning(scan)
    :scanning_again(index, reason) => progress.scanning_again(index, reason)
    :finished(_, :built(finished)) => {
      editor.publish(finished)
      progress.published(finished.summary)
    }
    :finished(index, :failed(violation)) => progress.failed(index, violation)
    :grown(name) => editor.sync_draft(name)
    :catch_up => {}
  }
}
