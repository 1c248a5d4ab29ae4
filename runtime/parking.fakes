// Lets other modules' tests see how many cells of frames and notes the parked tasks have.
pub fn saved_size(lot: Lot) -> Int {
  lot.rows.sum(row => row.saved.size() + row.parked.sum(task => task.aside?.value.size() else 0))
}
