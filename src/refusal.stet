import ./cells { Name }
import ./clashes { Clash }

// Why a request was refused. A refused request changes nothing that's saved.
pub type Refusal =
  | unknown  // The line isn't a command.
  | arguments  // The command has the wrong number of arguments.
  | bad(Text)  // This argument is malformed or out of range.
  | missing(Name)  // There's no such cell.
  | exists(Name)  // A cell already has that name.
  | full  // The network has no room for another cell.
  | exhausted(Name)  // Every identity is in use within two hops of this new cell.
  | frozen(Name)  // A freeze on this cell is in the way.
  | thawed(Name)  // This cell can't be thawed, because it isn't frozen.
  | clash(List<Clash>)  // The change would leave these clashes.
  | unrepairable(List<Clash>, Obstacle)  // The edit would too, and no repair was found.
  | backlog(List<Clash>)  // The edit would too, and there's no room for its proposal.
  | closed(Int)  // No open proposal has this id.
  | stale(Name)  // This cell has changed since the proposal was made.
  | batch  // The request isn't allowed inside a batch.
  | no_batch  // There's no batch to commit or cancel.
  | large  // The batch has no room for another edit.
  | spoiled  // One of the batch's requests was refused.
  | empty  // The batch has no edits.

// Why no repair was found for a clash.
pub type Obstacle =
  | frozen(Name)     // This frozen cell would have to be renumbered.
  | exhausted(Name)  // Every identity is in use within two hops of this cell.
