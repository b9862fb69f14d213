// The cells of the test network. Only this module can change them.
import server/store
import ./cells { Cell, Name, NamedCell }
import ./clashes
import ./refusal { Refusal }

const max_cells = 10_000

pub type Network { pub readonly cells: store.Table<Name, Cell> = store.Table() }

pub Network is store.Tables

pub fn Network.new() -> Network { Network {} }

pub fn Network.cell(self, name: Name) -> Cell { @cells.get(name) else fail Refusal.missing(name) }

// Returns every cell, in the order of their names.
pub fn Network.list(self) -> List<NamedCell> { @cells.all().to_list() }

// If this fails, discard the network.
pub fn Network.add(edit self, name: Name, cell: Cell) {
  if @cells.has(name) { fail Refusal.exists(name) }
  if @cells.size() >= max_cells { fail Refusal.full }
  @cells.insert(name, cell)

  found = clashes.around(@list(), name, cell)
  if not found.is_empty() { fail Refusal.clash(found) }
}
