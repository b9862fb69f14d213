import ./cells { Name }
import ./clashes { Clash }

// Why a request was refused. A refused request changes nothing that's saved.
pub type Refusal =
  | unknown                        // The line isn't a command.
  | arguments                      // The command has the wrong number of arguments.
  | bad(Text)                      // This argument is malformed or out of range.
  | missing(Name)                  // There's no such cell.
  | exists(Name)                   // A cell already has that name.
  | full                           // The network has no room for another cell.
  | exhausted(Name)                // Every identity is in use within two hops of this new cell.
  | frozen(Name)                   // A freeze on this cell is in the way.
  | thawed(Name)                   // This cell can't be thawed, because it isn't frozen.
  | clash(List<Clash>, Obstacle?)  // The change would leave these clashes.
  | closed(Int)                    // No open proposal has this id.
  | stale(Name)                    // This cell has changed since the proposal was made.
  | batch                          // The request isn't allowed inside a batch.
  | no_batch                       // There's no batch to commit or cancel.
  | large                          // The batch has no room for another edit.
  | spoiled                        // One of the batch's requests was refused.
  | empty                          // The batch has no edits.

// Why a change that would clash can't be held as a proposal. A refusal has none if no repair was
// called for, as in an ACCEPT, or between two identities that a batch gave.
pub type Obstacle =
  | frozen(Name)     // This frozen cell would have to be renumbered.
  | exhausted(Name)  // Every identity is in use within two hops of this cell.
  | backlog          // There's no room for the proposal.
