// Ranks the matches at a spot, and chooses one.

part of growth

// Matches whose errors are about this close are chosen between by need and by luck.
const variety = 0.05

// This much counts against a match whose sample ends short of the whole spot. A quarter of it has
// to outweigh `variety`.
const blindness = 0.25

// How much of its error is forgiven a match that copies the most needed clumps.
const steering = 0.5

// A match comes with why the spot won't get all that belongs there, if it won't. Either that didn't
// fit, or there was no room for what that match had to add or for what a clearly better one did.
type Choice = matched(Match, GapReason?) | unmatched(F64?)

// Returns one of the best matches that are within the allowed error, or else the lowest error.
fn Growth.choose(self, around: Surroundings, shifts: [Shift], edit rng: random.Rng) -> Choice {
  claim if result is :matched(found, shortfall) {
    found.error() <= @page.request.max_error
      and (found.measured_error() is none) == around.discs.is_empty()
      and (shortfall is not none or not (found.is_crowded or found.is_place_taken))
      and (shortfall is :edge) == not found.left_out.is_empty()
      and shortfall is not :no_match | :budget
      and any shift in shifts { identical(found, @with_room(@lay(around, shift))) }
  }

  claim if result is :unmatched(best_error) {
    (best_error is none) == shifts.is_empty() and every shift in shifts {
      is_refused(@with_room(@lay(around, shift)).error(), best_error, @page.request.max_error)
    }
  }

  claim if result is :unmatched(some(lowest)) {
    any shift in shifts { identical(lowest, @with_room(@lay(around, shift)).error()) }
  }

  var best: Match? = none, best_score = F64.infinity(), best_error: F64? = none
  var crowded_error = F64.infinity()

  // If the best match doesn't fit, the best that does may stand in for it, though that would spoil
  // a regular pattern.
  var stand_in: Match? = none, stand_in_score = F64.infinity()
  may_stand_in = @page.request.margin is not none and @pattern.sort.at_margin is :stands_in
  for i, shift in shifts {
    invariant if best is some(found) {
      found.error() <= @page.request.max_error
        and found.has_neighbors == not around.discs.is_empty()
        and any done in shifts { identical(found, @with_room(@lay(around, done))) }
    }

    invariant if stand_in is some(found) {
      found.error() <= @page.request.max_error
        and found.left_out.is_empty()
        and found.has_neighbors == not around.discs.is_empty()
        and any done in shifts { identical(found, @with_room(@lay(around, done))) }
    }

    invariant if best is none {
      (best_error is none) == (i == 0) and every done in shifts[..i] {
        is_refused(@with_room(@lay(around, done)).error(), best_error, @page.request.max_error)
      }
    }

    invariant if best_error is some(lowest) {
      any done in shifts { identical(lowest, @with_room(@lay(around, done)).error()) }
    }

    laid = @lay(around, shift)
    handicap = rng.float() * variety / 2.0 + @cost_of_blindness(around.area, shift)

    // Looking for room is slow and can only raise the error, so it's skipped for a sure loser.
    is_candidate = may_stand_in and laid.left_out.is_empty() and not laid.missing.is_empty()
    to_beat = if is_candidate { stand_in_score } else { best_score }
    if best is not none and score(laid.error(), 1.0, handicap) >= to_beat { continue }
    laid_error = laid.error()
    found = @with_room(laid)
    error = found.error()

    // A match that's good enough, or perfect but for room, says what belongs here even if it loses.
    if found.is_obstructed() and (error <= @page.request.max_error or laid_error == 0.0) {
      crowded_error = min(crowded_error, laid_error)
    }

    if best_error is not some(lowest) or error < lowest { best_error = error }
    rank = score(error, @need(found), handicap)
    if not (error <= @page.request.max_error) { continue }
    if is_candidate and rank < stand_in_score and @adds_what_is_due(found) {
      stand_in_score = rank
      stand_in = found
    }

    if best is none or rank < best_score {
      best_score = rank
      best = found
    }
  }

  var found = best else return :unmatched(best_error)
  if not found.left_out.is_empty() { found = stand_in else return :matched(found, :edge) }
  lacks_room = found.is_obstructed() or crowded_error + variety < found.error()
  :matched(found, if lacks_room { :no_room } else { none })
}

// Whether an error is over the limit, and is no lower than the one that's reported.
spec fn is_refused(error: F64, best_error: F64?, max_error: F64) -> Bool {
  not (error <= max_error) and best_error is some(lowest) and not (error < lowest)
}

// Ranks a match, lowest first. Between exact matches, need and luck together only span `variety`,
// so they can't spoil a regular pattern.
fn score(error: F64, need: F64, handicap: F64) -> F64 {
  error * (1.0 - steering * need) - variety * need / 4.0 + handicap
}

fn Growth.need(self, found: Match) -> F64 {
  if found.missing.is_empty() { return 0.0 }
  var total = 0.0
  for each in found.missing { total += @balance.need(each.clump) }
  total / F64(found.missing.size)
}

// Small clumps fit most often. So one that's chosen for fitting mustn't be ahead of its share, or
// they would take over the edge.
fn Growth.adds_what_is_due(self, found: Match) -> Bool {
  not found.missing.is_empty() and @need(found) >= 0.0
}
