// Says why a spot is a gap when no match there was good enough.

part of growth

// Lack of room raises the error, so it may be why every match was refused. And if no match has
// anything that fits, the spot would be empty at any limit.
fn Growth.reason_for_gap(self, plan: Plan) -> GapReason {
  claim result is not :budget

  if @is_shut_out(plan.around.area) { return :edge }
  var reason = GapReason.no_match
  for shift in plan.shifts {
    found = @with_room(@lay(plan.around, shift))
    is_blocked =
      found.missing.is_empty() and (found.is_obstructed() or not found.left_out.is_empty())
    if not is_blocked { return :no_match }
    reason = if reason is :edge or not found.left_out.is_empty() { :edge } else { :no_room }
  }

  reason
}

// Whether a meadow's spot is so deep in the margin that it's an edge gap whatever matches there.
// A regular pattern is followed through the margin instead, since it says just what belongs where.
fn Growth.is_shut_out(self, area: Rectangle) -> Bool {
  margin = @page.request.margin else return false
  @pattern.sort.at_margin is :stands_in
    and @page.request.region.shuts_out(area, margin + @pattern.smallest_radius())
}
