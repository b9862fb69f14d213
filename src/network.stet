// The cells of the test network, and which of them are frozen. Only this module can change them.
import server/store
import ./cells { Cell, Name, NamedCell, Update }
import ./clashes
import ./refusal { Refusal }

const max_cells = 10_000

// Who froze a cell, and for which test.
pub data Freeze { engineer: Name, test_name: Name }

pub type Network {
  pub readonly cells: store.Table<Name, Cell> = store.Table(),
  pub readonly freezes: store.Table<Name, Freeze> = store.Table(),  // By the cell's name.
}

pub Network is store.Tables

pub fn Network.new() -> Network { Network {} }

pub fn Network.cell(self, name: Name) -> Cell { @cells.get(name) else fail Refusal.missing(name) }

// Returns every cell, in the order of their names.
pub fn Network.list(self) -> List<NamedCell> { @cells.all().to_list() }

// Makes the updates in order, as one change. It's refused if a cell isn't as its update expects, if
// a frozen cell would be renumbered or if a clash would be left. If this fails, discard the
// network.
pub fn Network.apply(edit self, updates: [Update]) {
  for update in updates {
    if @cells.get(update.name) != update.before { fail Refusal.stale(update.name) }
    if update.before?.identity != update.after.identity { @check_not_frozen(update.name) }
    @cells.put(update.name, update.after)
  }

  if @cells.size() > max_cells { fail Refusal.full }

  // There was no clash before, so any that there is now has one of these cells in it.
  all = @list()
  for update in updates {
    found = clashes.around(all, update.name, @cell(update.name))
    if not found.is_empty() { fail Refusal.clash(found) }
  }
}

pub fn Network.remove(edit self, name: Name) {
  if not @cells.has(name) { fail Refusal.missing(name) }
  @check_not_frozen(name)  // Otherwise it could be added again with another identity.
  @cells.remove(name)
}

// ## Freezes

pub fn Network.freeze(edit self, name: Name, freeze: Freeze) {
  if not @cells.has(name) { fail Refusal.missing(name) }
  @check_not_frozen(name)
  @freezes.insert(name, freeze)
}

pub fn Network.thaw(edit self, name: Name, engineer: Name) {
  if not @cells.has(name) { fail Refusal.missing(name) }
  freeze = @freezes.get(name) else fail Refusal.thawed(name)
  if freeze.engineer != engineer { fail Refusal.frozen(name) }
  @freezes.remove(name)
}

fn Network.check_not_frozen(self, name: Name) {
  if @freezes.has(name) { fail Refusal.frozen(name) }
}
