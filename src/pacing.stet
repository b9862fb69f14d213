// Decides which requests may go ahead of their connection's mirror. Catching up reads the whole
// network, so a script would crawl if that came after each of its changes.
import ./batches { Batch }
import ./requests
import ./state { State }

// A mirror mustn't fall a second behind. So it's only put off for this long, and never for a
// request that could take the rest of that second.
pub const max_delay = 250ms

const max_quick_edits = 10     // One edit's repair can take 50 ms.
const max_quick_lines = 1_000  // An ACCEPT takes up to 0.1 ms for each.

// `line` is a request that the client sent without waiting for its last reply.
pub fn can_go_first(line: [u8], batch: Batch?, state: State) -> Bool {
  // A SHOW has to find the mirror up to date, and a WATCH or an UNWATCH would end it.
  if requests.only_reads(line) { return false }

  request = requests.parse(line) catch _ { return true }  // It will be refused at once.
  match request {
    :commit => batch is not some(open) or open.edits.size <= max_quick_edits
    :command(:accept(id)) =>
      state.proposals.open.read(id, it => it.line_count() <= max_quick_lines) else true
    else => true
  }
}
