// Why a script's notes fit, if each task keeps to its share.

part of parking

pub proof fn shares_add_up(lots: [Lot], room: u32) {
  require every lot in lots { lot.keeps_to(room) }
  claim lots.sum(Lot.notes_size) <= room * lots.sum(lot => lot.parked_count)

  if lots.size > 0 {
    last = lots.size - 1
    shares_add_up(lots[..last], room)
    rows_keep_to_shares(lots[last].rows, room)
  }
}

proof fn rows_keep_to_shares(rows: [Row], room: u32) {
  require every row in rows { row.most_notes <= room }
  claim rows.sum(Row.notes_size) <= room * rows.sum(row => row.parked.size)

  if rows.size > 0 {
    last = rows.size - 1
    rows_keep_to_shares(rows[..last], room)
    row_keeps_to_shares(rows[last], room)
  }
}

proof fn row_keeps_to_shares(row: Row, room: u32) {
  require row.most_notes <= room
  claim row.notes_size() <= room * row.parked.size
}
