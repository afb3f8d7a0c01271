// The cell whose drop the player wants to see.
import ./grid { Cell }

// A finger can't hover, so it aims with a first tap.
pub data Aim { cell: Cell, is_tapped: Bool = false }

pub var aim: Aim? = none

pub fn point_at(cell: Cell) { @aim = Aim { cell } }

pub fn tap(cell: Cell) { @aim = Aim { cell, is_tapped: true } }

pub fn stop() { @aim = none }
