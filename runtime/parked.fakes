// Lets other modules' tests choose the op that a task goes on from.
pub fn move_to(edit task: Parked, at: u32) { task.place.at = at }
