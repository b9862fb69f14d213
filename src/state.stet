// The stored data, and the rules that every change to it has to follow.
import server/saved_state
import server/store
import ./cells { Name }
import ./network { Network }
import ./promises
import ./proposals { Proposals }

pub type State {
  pub network: Network = Network.new(),
  pub proposals: Proposals = Proposals.new(),
  pub revision: Int = 0,  // How many changes have been saved.
}

pub State is store.Tables

pub const database = saved_state.Database<State>.new()

pub fn State.new() -> State { State {} }

pub proof fn new_state_is_valid() {
  claim State {}.network.is_clash_free()
  claim State {}.network.has_no_stray_freeze()
  claim State {}.proposals.are_as_shown()
}

pub State is saved_state.Stored {
  fn rules(before: State, after: State, edit tx: saved_state.Tx) {
    frozen_cells_are_kept = after.network.cells.all_changes(
      before.network.cells,
      (name, was, now) => {
        was?.identity == now?.identity
          or not before.network.freezes.has(name)
          or is_renamed(before.network, after.network, name)
      },
    )
    kept = tx.keeps_rule("a frozen cell is never renumbered or removed", frozen_cells_are_kept)
    proved require kept

    // A mirror only looks for changes when the revision differs from its own.
    counted =
      tx.keeps_rule("each change adds one to the revision", after.revision - 1 == before.revision)
    proved require counted

    // So an id is never used twice, and ACCEPT gets the proposal that an engineer read under it.
    proposals_are_fixed = after.proposals.open.all_changes(
      before.proposals.open,
      (id, was, now) => now is none or (was is none and id == after.revision),
    )
    fixed = tx.keeps_rule(
      "a proposal gets its revision as its id, and never changes",
      proposals_are_fixed,
    )
    proved require fixed

    // These are only proved. Testing the first here would repeat the work of `Network.apply`.
    if not tx.skips_proof {
      proved require if before.network.is_clash_free() { after.network.is_clash_free() }
      proved require if before.network.has_no_stray_freeze() { after.network.has_no_stray_freeze() }
      proved require if before.proposals.are_as_shown() { after.proposals.are_as_shown() }

      // A folder that's already over the limit can only come down.
      proved require after.proposals.backlog()
        <= max(before.proposals.backlog(), promises.backlog_limit)
    }
  }
}

// Whether the cell and its freeze have both left this name, and are unchanged under one that was
// free.
fn is_renamed(before: Network, after: Network, name: Name) -> Bool {
  if after.cells.has(name) or after.freezes.has(name) { return false }
  (cell, freeze) = (before.cells.get(name), before.freezes.get(name))
  is_lost = after.cells.all_changes(
    before.cells,
    (other, was, now) => was is not none or now != cell or after.freezes.get(other) != freeze,
  )

  not is_lost
}
