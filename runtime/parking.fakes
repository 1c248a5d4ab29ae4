// Lets other modules' tests see how many cells of frames and notes the parked tasks have.
pub fn saved_size(lot: Lot) -> Int {
  lot.rows.sum(row => row.saved.size() + row.parked.sum(task => task.aside?.value.size() else 0))
}

// Moves each parked task to its script's last op, so that it ends as soon as it's run.
pub fn move_to_end(edit lot: Lot) {
  for edit row in lot.rows {
    for edit task in row.parked { parked.move_to(edit task, u32(lot.program.code.size - 1)) }
  }
}
