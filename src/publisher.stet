// Publishes finished indexes in a task of its own, so that the cores go on while the disk syncs.
//
// All of a build's progress is reported through here too, which keeps it in order.
import io
import queue { Queue }
import tasks
import ./database { Editor }
import ./planner { Scan }
import ./progress
import ./schema { Definition }
import ./uniqueness { Outcome }

const max_waiting_count = 32

pub type Event =
  | scanning(Scan)
  | scanning_again(Definition, progress.Reason)
  | finished(Definition, Outcome)
  | grown(Text)  // This draft is worth syncing now, to leave less for when it's published.
  | catch_up     // Telling this waits until the earlier events have been handled.

type Ending<T, E> = done(T) | failed(E)

// Runs `work`, and handles the events that it tells meanwhile. Even if it fails, whatever it had
// finished is published.
pub fn alongside<T: Owned, E>(
  editor: Editor,
  work: fn(fn(take Event) fails io.Error) -> T fails E,
) -> T fails E | io.Error {
  (ending, _) = Queue<Event>.new(max_waiting_count).with_handle(events => {
    Queue<Bool>.new(1).with_handle(
      replies => tasks.all(
        () => {
          ended = Ending<T, E>.done(work((take event) => {
            awaits_reply = event is :catch_up
            if not queue.put(events, event) or (awaits_reply and queue.pop(replies) is not :ok(_)) {
              fail editor.scratch.error("", :canceled)
            }
          })) catch failure {
            :failed(failure)
          }

          queue.close(events)
          ended
        },
        () => while queue.pop(events) is :ok(event) {
          handle(editor, event)
          if event is :catch_up { _ = queue.put(replies, true) }
        },
      )
    )
  })

  match take ending {
    :done(result) => result
    :failed(failure) => fail failure
  }
}

fn handle(editor: Editor, event: Event) {
  // It publishes the draft that was built, and says so only once that very one is durable.
  claim before Editor.publish(_, draft) { event is :finished(_, :built(built)) and built == draft }
  claim before progress.published(summary) {
    last Editor.publish(_, draft) returned _ and draft.summary == summary
  }

  match event {
    :scanning(scan) => progress.scanning(scan)
    :scanning_again(index, reason) => progress.scanning_again(index, reason)
    :finished(_, :built(finished)) => {
      editor.publish(finished)
      progress.published(finished.summary)
    }
    :finished(index, :not_unique(duplicate)) => progress.not_unique(index, duplicate)
    :grown(name) => editor.sync_draft(name)
    :catch_up => {}
  }
}
