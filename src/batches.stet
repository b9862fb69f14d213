// Collects one connection's edits from BEGIN to COMMIT. Nothing here reads or changes the network.
import ./areas { Area }
import ./cells { Name }
import ./refusal { Refusal }
import ./requests { Command, Edit, Intent, Request }

const max_edits = 1_000

pub type Batch { pub readonly edits: List<Edit> = [], pub readonly is_spoiled: Bool = false }

// What's left for the connection to do about a line.
pub type Action =
  | show(Name)
  | watch(Area)
  | unwatch
  | run(Command)
  | acknowledge  // A batch was opened or dropped.
  | queued(Int)  // The batch now has this many edits.

// A line saves a change if it's a command outside a batch, or commits one that's fit to run.
pub spec fn calls_for_change(batch: Batch?, line: [u8]) -> Bool {
  open = batch else return requests.parse(line) returns :command(_)
  requests.parse(line) returns :commit and not open.is_spoiled and not open.edits.is_empty()
}

// That change is the line's own command, or else all of the batch's edits.
pub spec fn is_called_for(batch: Batch?, line: [u8], command: Command) -> Bool {
  open = batch else return requests.parse(line) returns :command(parsed) and parsed == command
  calls_for_change(batch, line) and command is :commit(edits) and edits == open.edits
}

// `batch` is none if the connection has no batch open.
pub fn route(edit batch: Batch?, line: [u8]) -> Action {
  claim (succeeds and result is :run(_)) == calls_for_change(old batch, line)
  claim if succeeds and result is :run(command) { is_called_for(old batch, line, command) }

  // Just a BEGIN opens a batch, which starts empty, and spoiled if the BEGIN was refused. COMMIT
  // ends it whatever its reply.
  claim if old batch is none {
    if requests.parse(line) returns :begin or (fails and requests.intent_of(line) is :begin) {
      batch is some(now) and now.edits.is_empty() and now.is_spoiled == fails
    } else {
      batch is none
    }
  }

  claim if requests.parse(line) returns :commit | :cancel { batch is none }

  // Until then it gains just the edit that's reported as queued, and loses none. It's spoiled for
  // good by any refusal but that of a read.
  claim if old batch is some(was) and not (requests.parse(line) returns :commit | :cancel) {
    batch is some(now)
      and now.is_spoiled == (was.is_spoiled or (fails and requests.intent_of(line) is not :look))
      and if succeeds and result is :queued(count) {
        now.edits.size == count
          and now.edits.last() is some(last)
          and now.edits == was.edits + [last]
          and requests.parse(line) returns :command(:make(asked))
          and asked == last
      } else {
        now.edits == was.edits
      }
  }

  route_request(edit batch, requests.parse(line)) catch refusal {
    spoil(edit batch, requests.intent_of(line))
    fail refusal
  }
}

// After a refusal, a script mustn't be able to save the rest of its work. That includes the edits
// after a malformed BEGIN, which with no batch would be saved one by one.
fn spoil(edit batch: Batch?, refused: Intent) {
  match refused {
    :look => {}
    :begin => batch = Batch { ..(batch.take() else Batch {}), is_spoiled: true }
    :other => if edit batch is some(open) { open.is_spoiled = true }
  }
}

fn route_request(edit batch: Batch?, request: Request) -> Action {
  match request {
    :show(name) => :show(name)
    :watch(area) => :watch(area)
    :unwatch => :unwatch
    :command(command) => {
      edit open = batch else return :run(command)
      open.queue(command)
      :queued(open.edits.size)
    }
    :begin => {
      if batch is not none { fail Refusal.batch }
      batch = Batch {}
      :acknowledge
    }
    :cancel => {
      if batch.take() is none { fail Refusal.no_batch }
      :acknowledge
    }
    :commit => {
      ended = batch.take() else fail Refusal.no_batch
      if ended.is_spoiled { fail Refusal.spoiled }
      if ended.edits.is_empty() { fail Refusal.empty }
      :run(:commit(ended.edits))
    }
  }
}

fn Batch.queue(edit self, command: Command) {
  :make(next) = command else fail Refusal.batch
  if @edits.size >= max_edits { fail Refusal.large }
  @edits.push(next)
}
