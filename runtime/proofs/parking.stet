// Why a script's notes fit, if each task keeps to its share.

part of parking

spec fn have_no_more_tasks(rows: [Row], before: [Row]) -> Bool {
  rows.size == before.size and every at, row in rows { row.parked.size <= before[at].parked.size }
}

proof fn shares_add_up(rows: [Row], before: [Row], room: u32) {
  require have_no_more_tasks(rows, before), every row in rows { row.most_notes <= room }
  claim rows.filter(row => not row.parked.is_empty()).sum(Row.notes_size)
    <= room * before.sum(row => row.parked.size)

  if rows.size > 0 {
    last = rows.size - 1
    shares_add_up(rows[..last], before[..last], room)
    row_keeps_to_shares(rows[last], room)
  }
}

proof fn row_keeps_to_shares(row: Row, room: u32) {
  require row.most_notes <= room
  claim row.notes_size() <= room * row.parked.size
}
