// How a recalculated month differs from the month as it last stood.
import json { Json }
import ./amounts { Amounts, Figure }
import ./sheets { Pay, Sheet }

// `lines` has only the lines of the sheet that changed. Where just a running total moved, there's a
// line but no difference.
pub data Revision { lines: Map<Text, Pay> = Map(), differences: Map<Text, Amounts> = Map() }

pub Revision is Json { is_saved = true }

pub fn Revision.difference(self, id: Str) -> Amounts { @differences.get(id) else Amounts {} }

// `was` includes every earlier correction, so an overlapping one adds only what they haven't.
pub fn between(was: Sheet, now: Sheet) -> Revision {
  claim every id: Text { (result.lines.get(id) else was.pay(id)) == now.pay(id) }
  claim every id: Text {
    bridges(was.pay(id).earned, result.difference(id), now.pay(id).earned)
  }

  var ids = Set.of(now.lines.keys()), revision = Revision {}
  ids.extend(was.lines.keys())
  for id in ids {
    invariant every other: Text {
      if _rest.has(other) or not ids.has(other) {
        not revision.lines.has(other) and not revision.differences.has(other)
      } else {
        (revision.lines.get(other) else was.pay(other)) == now.pay(other)
          and bridges(was.pay(other).earned, revision.difference(other), now.pay(other).earned)
      }
    }

    before = was.pay(id)
    after = now.pay(id)
    if after != before { revision.lines[id] = after }
    difference = after.earned.minus(before.earned)
    if not difference.is_zero() { revision.differences[id] = difference }
  }

  revision
}

// The old figures plus the difference are the new ones: gross, net and each deduction.
pub spec fn bridges(was: Amounts, difference: Amounts, now: Amounts) -> Bool {
  every figure: Figure {
    was.cents(figure) + difference.cents(figure) == now.cents(figure)
  }
}

pub fn Revision.apply_to(self, edit sheet: Sheet) {
  claim every id: Text {
    identical(sheet.pay(id), @lines.get(id) else (old sheet).pay(id))
  }

  for id, pay in @lines { sheet.lines[id] = pay }
}
