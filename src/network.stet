// The cells of the test network. Only this module can change them.
import server/store
import ./cells { Cell, Name, NamedCell, Update }
import ./clashes
import ./refusal { Refusal }

const max_cells = 10_000

pub type Network { pub readonly cells: store.Table<Name, Cell> = store.Table() }

pub Network is store.Tables

pub fn Network.new() -> Network { Network {} }

pub fn Network.cell(self, name: Name) -> Cell { @cells.get(name) else fail Refusal.missing(name) }

// Returns every cell, in the order of their names.
pub fn Network.list(self) -> List<NamedCell> { @cells.all().to_list() }

// Makes all of the updates as one change, unless that would leave a clash. If this fails, discard
// the network.
pub fn Network.apply(edit self, updates: [Update]) {
  for update in updates { @cells.put(update.name, update.after) }

  if @cells.size() > max_cells { fail Refusal.full }

  // There was no clash before, so any that there is now has one of these cells in it.
  all = @list()
  for update in updates {
    found = clashes.around(all, update.name, @cell(update.name))
    if not found.is_empty() { fail Refusal.clash(found) }
  }
}

pub fn Network.remove(edit self, name: Name) {
  if not @cells.has(name) { fail Refusal.missing(name) }
  @cells.remove(name)
}
