// Decides where some leaves should go, and whether that's worth the writes.
import ./holes { Hole, Holes }
import ./page { PageNumber }

pub data Candidate {
  leaves_now: Size,
  leaves_packed: Size,    // an estimate beyond a range's length, or once edits interrupt them
  jumps_now: Size,        // including those from the previous leaf and to the next
  previous: PageNumber?,  // where the leaves on either side are
  next: PageNumber?,
  is_resumed: Bool = false,  // an earlier run placed the previous leaves, too few to stay settled
  pages_allowed: Size,       // how long the file may grow for the tree with these leaves repacked
}

pub type Placement = at(PageNumber) | no_gain | no_room

// If the hole is too small, the leaves that don't fit are placed separately. Such a hole is only
// used if it continues the previous leaves, or holds a whole range, so what goes in it is settled.
pub fn choose(holes: Holes, candidate: Candidate, range: Size) -> Placement {
  following = holes.starting_at((candidate.previous else 0) + 1)

  // Even if these leaves gain nothing, stopping here would waste the work on the previous ones.
  if candidate.is_resumed and following is some(hole) { return :at(hole.start) }

  first_fit = holes.all.first_where(hole => hole.size >= candidate.leaves_packed)
  largest = holes.all.max_by(hole => hole.size)

  var choices = List<Hole>()
  if following is some(hole) { choices.push(hole) }
  if first_fit is some(hole) { choices.push(hole) }
  if largest is some(hole) and hole.size >= range { choices.push(hole) }

  // The last hole grows as repacking adds leaves, so it may have room that it doesn't show yet.
  start = holes.all[holes.all.size - 1].start
  if choices.is_empty() and start + candidate.leaves_packed <= candidate.pages_allowed {
    choices.push(Hole { start, size: candidate.leaves_packed })
  }

  best = choices.min_by(hole => candidate.jumps_in(hole)) else return :no_room
  is_gain = candidate.leaves_packed > range
    or candidate.leaves_packed < candidate.leaves_now
    or candidate.jumps_in(best) < candidate.jumps_now
  if is_gain { :at(best.start) } else { :no_gain }
}

// The jumps that there would be, if one more hole takes any leaves that don't fit in this one.
fn Candidate.jumps_in(self, hole: Hole) -> Int {
  fits = @leaves_packed <= hole.size
  jumps_in = @previous is some(previous) and previous + 1 != hole.start
  jumps_out = @next is some(next) and not (fits and hole.start + @leaves_packed == next)
  Int(jumps_in) + Int(not fits) + Int(jumps_out)
}
