// The cells of the test network, and which of them are frozen. Only this module can change them.
import server/store
import ./cells { Cell, Name, NamedCell, Update }
import ./clashes { Clash }
import ./coverage
import ./refusal { Refusal }

const max_cells = 10_000

// Who froze a cell, and for which test.
pub data Freeze { engineer: Name, test_name: Name }

pub type Network {
  pub readonly cells: store.Table<Name, Cell> = store.Table(),
  pub readonly freezes: store.Table<Name, Freeze> = store.Table(),  // By the cell's name.
}

pub Network is store.Tables

pub fn Network.new() -> Network { Network {} }

// No two cells with one identity are neighbors, or are both neighbors of a third.
pub spec fn Network.is_clash_free(self) -> Bool {
  every hub: Name, a: Name, b: Name { not @has_clash(hub, a, b) }
}

pub spec fn Network.has_clash(self, hub: Name, a: Name, b: Name) -> Bool {
  a != b
    and @cells.row(hub) is some(middle)
    and @cells.row(a) is some(first)
    and @cells.row(b) is some(second)
    and clashes.confuses(middle, first, second)
}

// No freeze is left on a name that has no cell.
pub spec fn Network.has_no_stray_freeze(self) -> Bool {
  every name: Name { @freezes.row(name) is none or @cells.row(name) is not none }
}

// There's at least one of these clashes, and the network has them all.
pub spec fn Network.has_all(self, found: [Clash]) -> Bool {
  not found.is_empty() and every clash in found { @has(clash) }
}

pub spec fn Network.has(self, clash: Clash) -> Bool {
  @cells.row(clash.via else clash.first) is some(hub)
    and @cells.row(clash.first) is some(first)
    and @cells.row(clash.second) is some(second)
    and clash.is_true_of(hub, first, second)
}

spec fn Network.is_clear_around(self, name: Name) -> Bool {
  every a: Name, b: Name {
    not @has_clash(name, a, b) and not @has_clash(a, name, b) and not @has_clash(a, b, name)
  }
}

pub fn Network.cell(self, name: Name) -> Cell { @cells.get(name) else fail Refusal.missing(name) }

// Returns every cell, in the order of their names.
pub fn Network.list(self) -> List<NamedCell> { @cells.all().to_list() }

// Makes the updates in order, as one change. It's refused if a cell isn't as its update expects, if
// a frozen cell would be renumbered or removed, or if a clash would be left. If this fails, discard
// the network.
pub fn Network.apply(edit self, updates: [Update]) {
  claim if succeeds and (old self).is_clash_free() { @is_clash_free() }
  claim if fails :clash(_, _) { not @is_clash_free() }
  claim if fails :clash(found, _) { @follows(old self, updates) and @has_all(found) }
  claim if succeeds { @follows(old self, updates) }
  claim if succeeds { @keeps_frozen_identities(old self) }
  claim identical(@freezes, old @freezes)
  claim if (old self).is_ready_for(updates) and (old self).has_room_for(updates) {
    succeeds or fails :clash(_, _)
  }

  claim if (old self).is_ready_for(updates) { succeeds or fails :clash(_, _) | :full }
  claim never fails :clash(_, some(_))

  @put_all(updates)
  if @cells.size() > max_cells { fail Refusal.full }

  // There was no clash before, so any that there is now has one of these cells in it.
  all = @list()
  for at, update in updates {
    invariant every done in updates[..at] { @is_clear_around(done.name) }

    cell = @cells.get(update.name) else continue
    found = clashes.around(all, update.name, cell)
    proof @fits_if_clear(update.name, cell)
    if not found.is_empty() { fail Refusal.clash(found, none) }
  }
}

// This checks neither for clashes nor for room, so other modules only use it to try edits on a
// copy.
pub fn Network.put_all(edit self, updates: [Update]) {
  claim if succeeds { @follows(old self, updates) }
  claim if succeeds { @keeps_frozen_identities(old self) }
  claim identical(@freezes, old @freezes)
  claim never fails :clash(_, _)
  claim if (old self).is_ready_for(updates) { succeeds }
  claim if succeeds { @cells.size() <= (old @cells).size() + growth(updates) }

  for at, update in updates {
    invariant @follows(old self, updates[..at])
    invariant @cells.size() <= (old @cells).size() + growth(updates[..at])

    if @cells.get(update.name) != update.before { fail Refusal.stale(update.name) }
    if update.before?.identity != update.after?.identity { @check_not_frozen(update.name) }
    if update.after is some(cell) {
      @cells.put(update.name, cell)
    } else {
      @cells.remove(update.name)
    }
  }
}

// Each cell that the updates name was as its first update expects, and is now as its last one
// leaves it. No other cell has changed.
pub spec fn Network.follows(self, was: Network, updates: [Update]) -> Bool {
  others_are_kept = every name: Name {
    if every update in updates { update.name != name } { @cells.row(name) == was.cells.row(name) }
  }

  others_are_kept and every i, update in updates {
    is_first = every j in 0..i { updates[j].name != update.name }
    is_last = every j in i + 1..updates.size { updates[j].name != update.name }
    (not is_first or was.cells.row(update.name) == update.before)
      and (not is_last or @cells.row(update.name) == update.after)
  }
}

// No update renumbers or removes a frozen cell, and each finds its cell as it expects.
pub spec fn Network.is_ready_for(self, updates: [Update]) -> Bool {
  every i, update in updates {
    is_first = every j in 0..i { updates[j].name != update.name }
    (@freezes.row(update.name) is none or update.before?.identity == update.after?.identity)
      and (not is_first or @cells.row(update.name) == update.before)
      and every j in 0..i {
        updates[j].name != update.name or updates[j].after == update.before
      }
  }
}

// The limit is README.md's, so that a slip in `max_cells` can't lower it.
pub spec fn Network.has_room_for(self, updates: [Update]) -> Bool {
  @cells.size() + growth(updates) <= 10_000
}

spec fn growth(updates: [Update]) -> Int {
  updates.count(update => update.before is none) - updates.count(update => update.after is none)
}

pub spec fn Network.keeps_frozen_identities(self, was: Network) -> Bool {
  every name: Name {
    if was.freezes.row(name) is not none {
      @cells.row(name)?.identity == was.cells.row(name)?.identity
    }
  }
}

proof fn Network.fits_if_clear(self, name: Name, cell: Cell) {
  require @cells.row(name) == cell
  claim clashes.fits_among(@cells.entries(), name, cell) == @is_clear_around(name)
}

pub fn Network.remove(edit self, name: Name) {
  if not @cells.has(name) { fail Refusal.missing(name) }
  @check_not_frozen(name)  // Otherwise it could be added again with another identity.
  @cells.remove(name)
}

// The cell's freeze goes with it, or a rename would be a way to renumber a frozen cell. A test
// finds its cell by name, so only the engineer who froze one may rename it.
pub fn Network.rename(edit self, name: Name, new_name: Name, engineer: Name) {
  cell = @cell(name)
  if @cells.has(new_name) { fail Refusal.exists(new_name) }
  if @freezes.get(name) is some(freeze) and freeze.engineer != engineer {
    fail Refusal.frozen(name)
  }

  if @freezes.has(new_name) { panic("a name that has no cell has no freeze") }

  @cells.remove(name)
  @cells.insert(new_name, cell)
  if @freezes.get(name) is some(freeze) {
    @freezes.remove(name)
    @freezes.insert(new_name, freeze)
  }
}

// ## Freezes

pub fn Network.freeze(edit self, name: Name, freeze: Freeze) {
  if not @cells.has(name) { fail Refusal.missing(name) }
  @check_not_frozen(name)
  @freezes.insert(name, freeze)
}

pub fn Network.thaw(edit self, name: Name, engineer: Name) {
  if not @cells.has(name) { fail Refusal.missing(name) }
  freeze = @freezes.get(name) else fail Refusal.thawed(name)
  if freeze.engineer != engineer { fail Refusal.frozen(name) }
  @freezes.remove(name)
}

fn Network.check_not_frozen(self, name: Name) {
  if @freezes.has(name) { fail Refusal.frozen(name) }
}
