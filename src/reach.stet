// Finds where presses of the arrow keys lead from the start, and where they lead back from.
import ./geometry { Arrow }
import ./moves { Moves }

// Returns where the highlight is after these presses.
pub spec fn walk(rows: [Moves], start: Int, presses: [Arrow]) -> Int {
  last = presses.last() else return start
  at = walk(rows, start, presses[..presses.size - 1])
  if 0 <= at < rows.size and rows[at].get(last).target is some(target) { target } else { at }
}

// Whether every move from this row leads to a row.
pub spec fn stays_inside(rows: [Moves], from: Int) -> Bool {
  every arrow: Arrow {
    if rows[from].get(arrow).target is some(target) { target < rows.size }
  }
}

spec fn is_explored(rows: [Moves], paths: [List<Arrow>?], from: Int) -> Bool {
  every arrow: Arrow {
    if rows[from].get(arrow).target is some(target) {
      target < paths.size and paths[target] is not none
    }
  }
}

// Returns, for each row, a shortest list of presses that leads there from `start`, if any does.
pub fn paths_from(rows: [Moves], start: Size) -> List<List<Arrow>?> {
  proved require start < rows.size
  proved require every from in 0..rows.size { stays_inside(rows, from) }

  claim result.size == rows.size
  claim every index in 0..rows.size {
    if result[index] is some(path) { walk(rows, start, path) == index }
  }

  claim every presses: List<Arrow> {
    0 <= walk(rows, start, presses) < rows.size and result[walk(rows, start, presses)] is not none
  }

  var paths = List<List<Arrow>?>.filled(rows.size, none)
  paths[start] = some([])
  var queue: List<Size> = [start], done: Size = 0
  while done < queue.size {
    invariant every index in queue { index < rows.size and paths[index] is not none }
    invariant every index in 0..rows.size {
      if paths[index] is some(path) { queue.has(index) and walk(rows, start, path) == index }
    }

    invariant every at in 0..done { is_explored(rows, paths, queue[at]) }

    from = queue[done]
    path = paths[from] else panic("a queued row has a path")
    for arrow in Arrow.all {
      target = rows[from].get(arrow).target else continue
      if paths[target] is none {
        paths[target] = path + [arrow]
        queue.push(target)
      }
    }

    done += 1
  }

  prove every presses: List<Arrow> {
    0 <= walk(rows, start, presses) < rows.size and paths[walk(rows, start, presses)] is not none
  } by {
    no_way_out(rows, paths, start, presses)
  }

  paths
}

// Once every row that has a path is explored, no presses lead to a row that has none.
proof fn no_way_out(rows: [Moves], paths: [List<Arrow>?], start: Int, presses: [Arrow]) {
  require paths.size == rows.size and 0 <= start < rows.size and paths[start] is not none
  require every from in 0..rows.size {
    if paths[from] is not none { is_explored(rows, paths, from) }
  }

  claim 0 <= walk(rows, start, presses) < rows.size
    and paths[walk(rows, start, presses)] is not none

  if presses.size > 0 { no_way_out(rows, paths, start, presses[..presses.size - 1]) }
}

// Unlike a list in the code, this may have any length, so one more press can always go before it.
pub spec data Presses { arrows: List<Arrow> }

pub spec fn leads_to(rows: [Moves], from: Int, to: Int) -> Bool {
  any presses: Presses { walk(rows, from, presses.arrows) == to }
}

// Returns, for each row, whether any presses lead from there to `start`.
pub fn leading_to(rows: [Moves], start: Size) -> List<Bool> {
  proved require start < rows.size
  proved require every from in 0..rows.size { stays_inside(rows, from) }

  claim result.size == rows.size
  claim every from in 0..rows.size { result[from] == leads_to(rows, from, start) }

  var found = List.filled(rows.size, false), has_grown = true
  found[start] = true
  while has_grown {
    invariant found.size == rows.size and found[start]
    invariant every from in 0..rows.size {
      if found[from] { leads_to(rows, from, start) }
    }

    invariant has_grown or every from in 0..rows.size { is_settled(rows, found, from) }

    has_grown = false
    for from in 0..rows.size {
      // A row is only marked once it's known to lead back.
      invariant every other in 0..rows.size {
        if found[other] { leads_to(rows, other, start) }
      }

      invariant has_grown or every earlier in 0..from { is_settled(rows, found, earlier) }

      if not found[from] and arrow_into(rows[from], found) is some(arrow) {
        proof leads_on(rows, from, arrow, start)
        found[from] = true
        has_grown = true
      }
    }
  }

  prove every from in 0..rows.size {
    every presses: Presses { found[from] or walk(rows, from, presses.arrows) != start }
  } by {
    no_way_in(rows, found, from, presses.arrows)
  }

  found
}

fn arrow_into(moves: Moves, found: [Bool]) -> Arrow? {
  Arrow.all.first_where(arrow => moves.get(arrow).target is some(target) and found[target])
}

// Whether the row is found, or else has no move to one that is.
spec fn is_settled(rows: [Moves], found: [Bool], from: Int) -> Bool {
  found[from] or every arrow: Arrow {
    if rows[from].get(arrow).target is some(target) { target < found.size and not found[target] }
  }
}

// Once every row is settled, no presses lead from one that isn't found to one that is.
proof fn no_way_in(rows: [Moves], found: [Bool], from: Int, presses: [Arrow]) {
  require found.size == rows.size and 0 <= from < rows.size
  require every other in 0..rows.size { is_settled(rows, found, other) }

  claim found[from]
    or (0 <= walk(rows, from, presses) < rows.size and not found[walk(rows, from, presses)])

  if presses.size > 0 { no_way_in(rows, found, from, presses[..presses.size - 1]) }
}

// A row leads wherever one of its targets does.
proof fn leads_on(rows: [Moves], from: Int, arrow: Arrow, to: Int) {
  spec next = walk(rows, from, [arrow])
  claim if leads_to(rows, next, to) { leads_to(rows, from, to) }

  prove every presses: Presses {
    walk(rows, from, Presses { arrows: [arrow] + presses.arrows }.arrows)
      == walk(rows, next, presses.arrows)
  } by {
    walks_join(rows, from, [arrow], presses.arrows)
  }
}

proof fn walks_join(rows: [Moves], from: Int, first: [Arrow], second: [Arrow]) {
  claim walk(rows, from, first + second) == walk(rows, walk(rows, from, first), second)

  if second.size > 0 { walks_join(rows, from, first, second[..second.size - 1]) }
}
