// Ranks the matches at a spot, and chooses one.

part of growth

// Matches whose errors are about this close are chosen between by need and by luck.
const variety = 0.05

// This much counts against a match whose sample ends short of the whole spot. A quarter of it has
// to outweigh `variety`.
const blindness = 0.25

// How much of its error is forgiven a match that copies the most needed clumps.
const steering = 0.5

// A match comes with why the spot won't get all that belongs there, if it won't. Either that didn't
// fit, or there was no room for what that match had to add or for what a clearly better one did.
type Choice = matched(Match, GapReason?) | unmatched(F64?)

// A match that has been given its room, and its score.
data Entry { found: Match, score: F64 }

// What the matches that have been tried at a spot come to.
type Ranking {
  max_error: F64,
  // The best that's within the limit.
  best: Entry? = none,
  // The best that could stand in for that one if it doesn't fit the margin.
  stand_in: Entry? = none,
  lowest_error: F64? = none,
  // The lowest error of an obstructed match, as it was before that looked for room.
  obstructed_error: F64 = F64.infinity(),
}

// Returns one of the best matches that are within the allowed error, or else the lowest error.
fn Growth.choose(self, around: Surroundings, shifts: [Shift], edit rng: random.Rng) -> Choice {
  claim if result is :matched(found, shortfall) {
    found.error() <= @page.request.max_error
      and (found.measured_error() is none) == around.discs.is_empty()
      and (shortfall is not none or not (found.is_crowded or found.is_place_taken))
      and (shortfall is :edge) == not found.left_out.is_empty()
      and shortfall is not :no_match | :budget
      and any shift in shifts { identical(found, @with_room(@lay(around, shift))) }
  }

  claim if result is :unmatched(best_error) {
    (best_error is none) == shifts.is_empty() and every shift in shifts {
      is_refused(@with_room(@lay(around, shift)).error(), best_error, @page.request.max_error)
    }
  }

  claim if result is :unmatched(some(lowest)) {
    any shift in shifts { identical(lowest, @with_room(@lay(around, shift)).error()) }
  }

  var ranking = Ranking { max_error: @page.request.max_error }
  for i, shift in shifts {
    invariant identical(ranking.max_error, @page.request.max_error)
    invariant if ranking.best is some(entry) { @is_acceptable(entry.found, around, shifts) }
    invariant if ranking.stand_in is some(entry) {
      @is_acceptable(entry.found, around, shifts) and entry.found.left_out.is_empty()
    }

    invariant if ranking.best is none {
      (ranking.lowest_error is none) == (i == 0) and every done in shifts[..i] {
        is_refused(@with_room(@lay(around, done)).error(), ranking.lowest_error, ranking.max_error)
      }
    }

    invariant if ranking.lowest_error is some(lowest) {
      any done in shifts { identical(lowest, @with_room(@lay(around, done)).error()) }
    }

    laid = @lay(around, shift)
    laid_error = laid.error()
    handicap = rng.float() * variety / 2.0 + @cost_of_blindness(around.area, shift)
    may_stand_in = @may_stand_in(laid)

    // Looking for room is slow and can only raise the error, so it's skipped for a sure loser.
    if ranking.is_sure_loser(score(laid_error, 1.0, handicap), may_stand_in) { continue }
    found = @with_room(laid)
    ranking.note_errors(found, laid_error)
    can_stand_in = may_stand_in and @adds_what_is_due(found)
    ranking.enter(
      Entry { score: score(found.error(), @need(found), handicap), found },
      can_stand_in,
    )
  }

  ranking.choice()
}

// Whether a match is within the limit, and is what one of the shifts gives.
spec fn Growth.is_acceptable(self, found: Match, around: Surroundings, shifts: [Shift]) -> Bool {
  found.error() <= @page.request.max_error
    and found.has_neighbors == not around.discs.is_empty()
    and any shift in shifts { identical(found, @with_room(@lay(around, shift))) }
}

// Whether an error is over the limit, and is no lower than the one that's reported.
spec fn is_refused(error: F64, best_error: F64?, max_error: F64) -> Bool {
  not (error <= max_error) and best_error is some(lowest) and not (error < lowest)
}

// Whether a match has something to add and it all fits, in a sort that lets it replace one that
// doesn't.
fn Growth.may_stand_in(self, laid: Match) -> Bool {
  @page.request.margin is not none
    and @pattern.sort.at_margin is :stands_in
    and laid.left_out.is_empty()
    and not laid.missing.is_empty()
}

// Whether a match that can score no lower than this would change neither leader.
fn Ranking.is_sure_loser(self, lowest_score: F64, may_stand_in: Bool) -> Bool {
  @best is not none
    and not beats(lowest_score, if may_stand_in { @stand_in?.score } else { @best?.score })
}

// `laid_error` is the match's error before it looked for room.
fn Ranking.note_errors(edit self, found: Match, laid_error: F64) {
  error = found.error()
  if @lowest_error is not some(lowest) or error < lowest { @lowest_error = error }

  // A match that's good enough, or perfect but for room, says what belongs here even if it loses.
  if found.is_obstructed() and (error <= @max_error or laid_error == 0.0) {
    @obstructed_error = min(@obstructed_error, laid_error)
  }
}

fn Ranking.enter(edit self, take entry: Entry, can_stand_in: Bool) {
  if not (entry.found.error() <= @max_error) { return }
  if can_stand_in and beats(entry.score, @stand_in?.score) { @stand_in = entry }
  if beats(entry.score, @best?.score) { @best = entry }
}

fn Ranking.choice(take self) -> Choice {
  var winner = take @best else return :unmatched(@lowest_error)
  if not winner.found.left_out.is_empty() {
    winner = take @stand_in else return :matched(winner.found, :edge)
  }

  lacks_room = winner.found.is_obstructed() or @obstructed_error + variety < winner.found.error()
  :matched(winner.found, if lacks_room { :no_room } else { none })
}

fn beats(score: F64, leading: F64?) -> Bool { leading is not some(lowest) or score < lowest }

// Ranks a match, lowest first. Between exact matches, need and luck together only span `variety`,
// so they can't spoil a regular pattern.
fn score(error: F64, need: F64, handicap: F64) -> F64 {
  error * (1.0 - steering * need) - variety * need / 4.0 + handicap
}

fn Growth.need(self, found: Match) -> F64 {
  if found.missing.is_empty() { return 0.0 }
  var total = 0.0
  for each in found.missing { total += @balance.need(each.clump) }
  total / F64(found.missing.size)
}

// Small clumps fit most often. So one that's chosen for fitting mustn't be ahead of its share, or
// they would take over the edge.
fn Growth.adds_what_is_due(self, found: Match) -> Bool {
  not found.missing.is_empty() and @need(found) >= 0.0
}
