// Works out which loops a row holds or finishes, and which are left for it to work.

import ./needle { Slot }
import ./pattern { Hold, Position, Refusal, RowPlan, Span }

pub type Fate = work | hold | finish

// Returns each loop's fate in a row that's counted from 0, and notes in the slots when newly held
// loops are due back.
pub fn set_aside(row: Size, plan: RowPlan, edit slots: [Slot]) -> List<Fate> {
  claim never fails Refusal.no_such_motif_row(_)
  claim never fails Refusal.unreachable(_)
  claim never fails Refusal.no_room_for_edges(_)
  claim every at, slot in slots { slot.inside == (old slots)[at].inside }
  claim if succeeds {
    result.size == slots.size and every at, fate in result {
      (fate is :hold) == slots[at].waits(row) and (fate is :finish) == plan.finishes(at)
    }
  }

  claim if succeeds {
    every at, slot in slots {
      every later: Size {
        if later >= row {
          slot.waits(later) == ((old slots)[at].waits(later) or plan.holds(at, later - row))
        }
      }
    }
  }

  var fates = slots.map(slot => fate_in(row, slot.resumes_at))
  for done, hold in plan.hold {
    invariant fates.size == slots.size and every at, fate in fates {
      fate == if slots[at].waits(row) { Fate.hold } else { Fate.work }
    }

    invariant every at, slot in slots {
      every later: Size {
        if later >= row {
          slot.waits(later)
            == ((old slots)[at].waits(later)
              or any earlier in plan.hold[..done] { earlier.covers(at, later - row) })
        }
      }
    }

    check_available(row, Span { from: hold.from, count: hold.count }, fates)
    for at in hold.from..hold.from + hold.count {
      slots[at].resumes_at = end_of(hold, row)
      fates[at] = fate_in(row, slots[at].resumes_at)
    }
  }

  for done, span in plan.finish {
    invariant fates.size == slots.size and every at, fate in fates {
      (fate is :hold) == slots[at].waits(row)
        and (fate is :finish) == any earlier in plan.finish[..done] { earlier.covers(at) }
    }

    check_available(row, span, fates)
    fates[span.from..span.from + span.count].fill(:finish)
  }

  fates
}

// Says whether a loop is held in a row, given the row in which it's next worked, if there is one.
pub fn is_held(resumes_at: Int?, row: Size) -> Bool {
  if resumes_at is some(due) { row < due } else { true }
}

// Returns the fate of a loop that the row doesn't finish.
pub fn fate_in(row: Size, resumes_at: Int?) -> Fate {
  if is_held(resumes_at, row) { :hold } else { :work }
}

// Returns the row in which the loops of a hold that begins in `row` are next worked, if they are.
pub fn end_of(hold: Hold, row: Size) -> Int? { hold.rows.map(rows => row + rows) }

// A loop that's already held is refused, since that usually means that the caller has left the held
// loops out of their count, and would get the wrong ones.
fn check_available(row: Size, span: Span, fates: [Fate]) {
  claim never fails Refusal.no_such_motif_row(_)
  claim never fails Refusal.unreachable(_)
  claim never fails Refusal.no_room_for_edges(_)
  claim succeeds
    == (span.from + span.count <= fates.size
      and every at in span.from..span.from + span.count { fates[at] is :work })

  if span.from + span.count > fates.size {
    fail Refusal.no_such_loop(Position { row: row + 1, at: max(span.from, fates.size) })
  }

  for at in span.from..span.from + span.count {
    if fates[at] is not :work { fail Refusal.set_aside_twice(Position { row: row + 1, at }) }
  }
}
