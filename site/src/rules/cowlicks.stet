// Finds the cowlicks in a coat. Walk once round a cell and watch the hair: if it turns a whole
// circle with you there's a whorl inside, and if it turns one against you there's a parting.
import ./skin { Angle, CellId, Side, cell_center, cell_count, full_turn, root_count, skin }
import ./sphere { Vector }

pub table Kind | sign: Int {
  whorl        | 1
  parting      | -1
}

pub data Cowlick { cell: CellId, kind: Kind }

pub fn Cowlick.place(self) -> Vector { cell_center(@cell) }

pub spec fn signed_count(cowlicks: [Cowlick]) -> Int { cowlicks.sum(cowlick => cowlick.kind.sign) }

pub proof fn signed_count_is_difference(cowlicks: [Cowlick]) {
  spec whorls = cowlicks.count(cowlick => cowlick.kind == :whorl)
  spec partings = cowlicks.count(cowlick => cowlick.kind == :parting)
  claim signed_count(cowlicks) == whorls - partings
}

pub fn find_cowlicks(angles: [Angle]) -> List<Cowlick> {
  require angles.size == root_count

  // This is the hairy ball theorem, for every way that the hairs could lie.
  claim signed_count(result) == 2

  list_cowlicks(count_turns(angles))
}

// How many whole turns the hair makes on the way round each cell. A side is walked one way for one
// of its cells and the other way for the other, so the hair can move turns but never add any.
fn count_turns(angles: [Angle]) -> List<Int> {
  require angles.size == root_count
  claim result.size == cell_count and result.sum() == 2

  var turns = copy skin.compass_turns
  for side in skin.sides {
    slip = slip_along(side, angles[side.from], angles[side.to])
    turns[side.left] -= slip
    turns[side.right] += slip
  }

  turns
}

// Between two roots, hair bends the short way round. This is how many whole turns too many you'd
// count if you just subtracted their angles.
fn slip_along(side: Side, from: Angle, to: Angle) -> Int {
  (to - from - side.twist + full_turn / 2).floor_div(full_turn)
}

fn list_cowlicks(turns: [Int]) -> List<Cowlick> {
  require turns.size == cell_count
  claim signed_count(result) == turns.sum()
  claim every cowlick in result { turns[cowlick.cell] * cowlick.kind.sign > 0 }
  claim every cell, count in turns { count == 0 or result.any(cowlick => cowlick.cell == cell) }

  var found = List<Cowlick>()
  for cell, count in turns {
    // The list so far accounts for all the turns in the cells before this one.
    invariant signed_count(found) == turns[..cell].sum()

    kind: Kind = if count > 0 { :whorl } else { :parting }
    for listed in 0..count.abs() {
      invariant signed_count(found) == turns[..cell].sum() + listed * kind.sign

      found.push(Cowlick { cell, kind })
    }
  }

  found
}
