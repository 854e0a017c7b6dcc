// Follows a loop's id through the plans, to tell what each row should do with it.

import fabric { Fabric, LoopId, RowPlan }

pub fn needle_before(knitted: Fabric, row: Size) -> [LoopId] {
  if row == 0 { knitted.cast_on } else { knitted.rows[row - 1].loops }
}

// Returns what the plans say to do with a loop in a row: "work", "hold" or "finish".
pub fn fate_of(id: LoopId, row: Size, plans: [RowPlan], knitted: Fabric) -> Text {
  for earlier in 0..=row {
    at = needle_before(knitted, earlier).find(id) else continue
    for hold in plans[earlier].hold {
      is_over = hold.rows is some(rows) and earlier + rows <= row
      if hold.from <= at < hold.from + hold.count and not is_over { return "hold" }
    }

    if plans[earlier].finish.any(span => span.from <= at < span.from + span.count) {
      return "finish"
    }
  }

  "work"
}
