// Keeps track of what a level's loops have opened, which is what tells a chamber from a tunnel.
import ./grid { Cell, cell_count }
import ./regions { Cells }

// What loops have made of a cell.
pub type Imprint =
  // No loop reaches it, or backfill has left it rock since one did. If it's floor, it's tunnel.
  | bare
  // A looping stroke that ends where it began has opened it, but no loop reaches it. It's tunnel
  // too, but would be core if one did.
  | neck
  // It's on a loop's rim, and is only floor if something else opens it. Then it's chamber.
  | fringe
  // It's chamber, and would be floor even if only the loops had been dug.
  | core

pub const no_loop = -1

pub type Footprints {
  pub readonly imprints: Cells<Imprint> = List.filled(cell_count, Imprint.bare),
  // The first of the plan's loops that reached each cell, counting in the order they were drawn.
  // This only gives chambers their tags, and has no say in what's a chamber.
  pub readonly loop_at: Cells<Int> = List.filled(cell_count, no_loop),
}

pub fn Footprints.new() -> Footprints { Footprints {} }

pub fn Footprints.is_chamber(self, cell: Cell) -> Bool { @imprints[cell] is :fringe | :core }
pub fn Footprints.is_core(self, cell: Cell) -> Bool { @imprints[cell] == :core }

// A loop reaches this cell, and opens it unless a bump in its wall is in the way.
pub fn Footprints.add_loop(edit self, cell: Cell, loop_number: Int, is_opened: Bool) {
  @imprints[cell] = if is_opened or @imprints[cell] is :neck | :core { :core } else { :fringe }
  if @loop_at[cell] == no_loop { @loop_at[cell] = loop_number }
}

pub fn Footprints.add_neck(edit self, cell: Cell) {
  @imprints[cell] = if @is_chamber(cell) { :core } else { :neck }
}

// Backfill's rim has left this cell rock. It keeps its loop's number, since saved notes are tagged
// by those.
pub fn Footprints.bury(edit self, cell: Cell) { @imprints[cell] = :bare }

// This cell is well inside backfill.
pub fn Footprints.erase(edit self, cell: Cell) {
  @bury(cell)
  @loop_at[cell] = no_loop
}
