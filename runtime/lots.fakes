// Lets other modules' tests have each parked task of a script end as soon as it's run.
pub fn move_to_end(edit lots: Lots, script: u32) { parking.move_to_end(edit lots.all[script]) }
