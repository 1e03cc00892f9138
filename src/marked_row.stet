// Works one row past its markers, in the order that a knitter would. The stitches between two
// markers are worked all at once, so the time doesn't depend on how many there are.
import ./by_hand { Grip, after_repeats, after_steps, after_stitches, are_fixed, used_by }
import ./count { Effect, Misfit, Needles, Repeat, Shape, Stretch, Uneven, to_count }
import ./markers { Fabric, Markers, seen_from }
import ./row { Row, Step }
import ./side_rules
import ./sizes { Span }
import ./stitches { Marking, Stitch }

pub const max_markers = 200

// What goes wrong in a row because of a marker. Markers are numbered from 1, as the row meets them.
pub type Mishap =
  // The stitches are those since the marker before.
  | uneven_at(marker: Int, stitches: Size, Misfit)
  | uneven_beyond(marker: Int, stitches: Size, Misfit)
  | no_marker(step: Text)
  | runs_out(short: Int)  // before a part that runs to a marker
  | endless               // Such a part uses no stitches.
  | early(step: Text, marker: Int, distance: Int)
  | spans(stitch: Text, marker: Int)
  | marker_inside(stitch: Text)

pub data TooManyMarkers {}

// `repeats` is for the row's "to end" part.
pub data Worked { after: Fabric, repeats: Size }

// Turns the work afterwards. `shape` is the row's own.
pub fn work(written: Row, shape: Shape, before: Fabric) -> Worked {
  // Every stitch and marker is where a knitter who followed the row would have it.
  claim if succeeds and by_hand.has_shape(written, shape) {
    by_hand.leads_to(before, written, result.after)
  }

  // No row is worked on a guess at where a length stopped.
  claim if succeeds { before.markers.follows is not :open_length(_) }

  side_rules.check_side_is_known(before.markers)
  var hands = Hands.new(before)
  repeats = hands.work_row(written, shape)
  Worked { after: hands.turned(is_full: written.ending is :full), repeats }
}

// What a knitter does in a row, up to any problem. The `steps` have each part as often as it's
// worked. Of the stitches that they don't use, some may be left `over`.
pub data Record { steps: List<Step>, over: Int, unworked: Int }

pub fn record(written: Row, before: Fabric) -> Record {
  var hands = Hands { ..Hands.new(before), is_recording: true }, over = 0
  _ = hands.work_row(written, written.shape()) catch e {
    match e {
      Uneven { misfit, .. } | Mishap(:uneven_at(_, _, misfit) | :uneven_beyond(_, _, misfit)) =>
        over = max(misfit.over, 0)
      Mishap(_) => {}
      else => fail e
    }
  }

  Record { over, unworked: max(hands.stitches - hands.used - over, 0), steps: hands.recorded }
}

// A row that's under way. Stitches and places are counted from the edge that it works away from.
type Hands {
  start: read Fabric,
  // The stitches and markers that the row found, and how many of each are off the left needle.
  stitches: Size,
  found: List<Int>,
  used: Size,
  passed: Size,
  // The stitches and markers on the right needle.
  made: Size,
  kept: List<Int>,
  // Which of those that were found the latest part has run to.
  worked_to: Size? = none,
  is_recording: Bool = false,
  recorded: List<Step> = [],
}

spec fn Hands.grip(self) -> Grip {
  Grip { used: @used, passed: @passed, made: @made, kept: @kept }
}

// Whether they're further along the same row, and where they should be unless it has run out.
spec fn Hands.follows(self, earlier: Hands, expected: Grip?) -> Bool {
  @is_past(earlier) and (@used > @stitches or expected == @grip())
}

spec fn Hands.is_past(self, earlier: Hands) -> Bool {
  @start == earlier.start
    and @stitches == earlier.stitches
    and @found == earlier.found
    and @used >= earlier.used
}

fn Hands.new(start: Fabric) -> Hands {
  stitches = to_count(start.needles.total())
  found = seen_from(start.markers.facing, start.markers.places, stitches)
  Hands {
    start,
    stitches,
    used: start.needles.behind,
    passed: start.markers.behind,
    made: start.needles.behind,
    kept: found[..start.markers.behind],
    found,
  }
}

// The stitches between the needle's tip and the next marker, if there is one.
fn Hands.distance(self) -> Int? { (try @found.get(@passed)) - @used }

fn Hands.number(self, marker: Size) -> Int { marker - @start.markers.behind + 1 }

// A row goes on when its stitches run out, to find how many it's short.
fn Hands.has_run_out(self) -> Bool { @used > @stitches }

fn Hands.progress(self) -> (Size, Size, Size) { (@used, @passed, @kept.size) }

// Returns how many times the "to end" part was worked.
fn Hands.work_row(edit self, written: Row, shape: Shape) -> Size {
  claim if succeeds { @is_past(old self) }
  claim if succeeds and by_hand.has_shape(written, shape) {
    by_hand.after_row(@found, @stitches, written, (old self).grip()) == @grip()
  }

  @work_steps(written.before)
  needed = @used + (written.repeat?.last else shape.unworked)
  (repeats, over) = shape.stretch.take_up(@stitches - needed)
  if written.repeat is some(repeat) { @work_group([repeat.step], repeats, repeat.step.span) }
  if over != 0 {
    marker = @worked_to else fail @uneven_row(shape)
    fail @uneven_beyond(marker, shape.stretch, needed)
  }

  @work_steps(written.after)
  repeats
}

// A row that works to no marker is explained by its total.
fn Hands.uneven_row(self, shape: Shape) -> Uneven {
  stitches = @start.needles.ahead
  Uneven { shape, stitches, misfit: count.misfit(shape, stitches) else panic("the row is uneven") }
}

// Without its "to end" part, the row would get as far as `needed`.
fn Hands.uneven_beyond(self, marker: Size, stretch: Stretch, needed: Int) -> Mishap {
  beyond = @stitches - @found[marker]
  :uneven_beyond(@number(marker), beyond, @misfit(stretch, needed - @found[marker], beyond))
}

// A count that would empty the needles isn't offered.
fn Hands.misfit(self, stretch: Stretch, edges: Int, stitches: Size) -> Misfit {
  least = if stitches == @stitches { 1 } else { 0 }
  stretch.misfit(edges, stitches, least) else panic("the part is uneven")
}

fn Hands.work_steps(edit self, steps: [Step]) {
  claim if succeeds {
    @follows(old self, after_steps(@found, steps, (old self).grip()))
  }

  claim if succeeds and are_fixed(steps) { @used == old @used + used_by(steps) }

  for at, step in steps {
    invariant if are_fixed(steps) { @used == old @used + used_by(steps[..at]) }
    invariant @follows(old self, after_steps(@found, steps[..at], (old self).grip()))

    match step.action {
      :stitch(stitch, _) => @work_stitch(stitch, step)
      :group(inner) => @work_group(inner, step.times, step.span)
      :to_marker(inner, gap) => @work_to_marker(inner, gap, step.span)
    }
  }
}

fn Hands.work_to_marker(edit self, steps: [Step], gap: Size, span: Span) {
  claim if succeeds {
    @follows(
      old self,
      by_hand.after_step(
        @found,
        Step { action: :to_marker(steps, gap), times: 1, span },
        (old self).grip(),
      ),
    )
  }

  if @has_run_out() { fail Mishap.runs_out(@used - @stitches) }

  spare = (@distance() else fail Mishap.no_marker("to marker")) - gap
  each = row.effect_of(steps)
  if each.used == 0 { fail Mishap.endless }

  stretch = Stretch.repeat(Repeat { used: each.used, made: each.made })
  (repeats, over) = stretch.take_up(spare)
  marker = @passed
  @work_group(steps, repeats, span)
  if over != 0 { fail @uneven_at(marker, stretch, spare) }
  @worked_to = marker
}

// A part had `spare` stitches to work on its way to this marker.
fn Hands.uneven_at(self, marker: Size, stretch: Stretch, spare: Int) -> Mishap {
  from = if marker > @start.markers.behind { @found[marker - 1] } else { @start.needles.behind }
  stitches = @found[marker] - from
  var misfit = @misfit(stretch, stitches - spare, stitches)

  // An earlier part that ran to this marker would take up any change in the count.
  if @worked_to == marker { (misfit.fewer, misfit.more) = (none, none) }
  :uneven_at(@number(marker), stitches, misfit)
}

fn Hands.work_group(edit self, steps: [Step], times: Size, span: Span) {
  claim if succeeds {
    @follows(old self, after_repeats(@found, steps, times, (old self).grip()))
  }

  claim if succeeds and (times == 0 or are_fixed(steps)) {
    @used == old @used + used_by(steps) * times
  }

  (each, has_markers) = (row.effect_of(steps), row.has_markers(steps))
  var left = times
  while left > 0 {
    invariant if times == 0 or are_fixed(steps) { @used == old @used + each.used * (times - left) }
    invariant @has_run_out()
      or after_repeats(@found, steps, left, @grip())
        == after_repeats(@found, steps, times, (old self).grip())

    spec grip = @grip()
    if not has_markers or (@has_run_out() and not row.runs_to_marker(steps)) {
      done = @work_until_marker(each, left)
      if @is_recording {
        @recorded.push(Step { action: :group(steps), times: done, span })
      }

      proof if not has_markers { by_hand.clear_repeats(@found, steps, done, left, grip) }
      left -= done
    }

    if left > 0 { left -= @work_step_by_step(steps, left, span) }
  }
}

// Works the steps once, and returns 1. But if that gets no further, as "(k to m, yo)" doesn't at
// its marker, the rest of the `times` would do the same, so it works and returns them all.
fn Hands.work_step_by_step(edit self, steps: [Step], times: Size, span: Span) -> Size {
  require times > 0
  claim if succeeds and are_fixed(steps) { @used == old @used + used_by(steps) * result }
  claim if succeeds { result <= times and @is_past(old self) }
  claim if succeeds and not @has_run_out() {
    after_repeats(@found, steps, times - result, @grip())
      == after_repeats(@found, steps, times, (old self).grip())
  }

  (was, made, earlier) = (@progress(), @made, @recorded.size)
  @work_steps(steps)
  var done: Size = 1
  if @progress() == was {
    proof if not @has_run_out() {
      by_hand.standing_still(@found, steps, times, (old self).grip(), @grip())
    }

    done += @work_until_marker(Effect { made: @made - made }, times - 1)
  }

  if @is_recording {
    once = @recorded.split_off(earlier)
    @recorded.push(Step { action: :group(once), times: done, span })
  }

  done
}

fn Hands.work_stitch(edit self, stitch: Stitch, step: Step) {
  claim if succeeds {
    @follows(old self, after_stitches(@found, stitch, step.times, (old self).grip()))
  }

  claim if succeeds
      and step.action is :stitch(same, _)
      and same == stitch
      and by_hand.is_fixed(step) {
    @used == old @used + stitch.effect.used * step.times
  }

  spec expected = after_stitches(@found, stitch, step.times, @grip())
  if stitch.marking is some(marking) and not @has_run_out() {
    for done in 0..step.times {
      invariant @is_past(old self)
        and after_stitches(@found, stitch, step.times - done, @grip()) == expected

      @mark(marking, stitch.name)
    }

    return
  }

  var left = step.times
  loop {
    invariant @used == old @used + stitch.effect.used * (step.times - left)
    invariant stitch.marking is not none
      or after_stitches(@found, stitch, left, @grip()) == expected

    spec grip = @grip()
    done = @work_until_marker(stitch.effect, left)
    if @is_recording { @recorded.push(Step { ..step, times: done }) }
    proof if stitch.marking is none { by_hand.clear_stitches(@found, stitch, done, left, grip) }
    left -= done
    if left == 0 { return }
    if @distance() != 0 { fail Mishap.spans(stitch.name, @number(@passed)) }
    @slip_marker()
  }
}

// Works something as many of these `times` as need no stitch beyond a marker, and returns how many.
fn Hands.work_until_marker(edit self, each: Effect, times: Size) -> Size {
  claim if succeeds {
    result <= times
      and by_hand.is_clear(@found, (old self).grip(), each.used * result)
      and @is_past(old self)
      and @grip() == (old self).grip().moved(each.used * result, each.made * result)
  }

  var done = times
  if each.used > 0 and @distance() is some(distance) { done = min(times, distance / each.used) }
  reached = Effect { used: @used, made: @made }.then(each.times(done))
  (@used, @made) = (reached.used, reached.made)
  done
}

fn Hands.mark(edit self, marking: Marking, name: Str) {
  if marking is :slip | :remove {
    distance = @distance() else fail Mishap.no_marker(name)
    if distance != 0 { fail Mishap.early(name, @number(@passed), distance) }
  }

  match marking {
    :place if @kept.size >= max_markers => fail TooManyMarkers {}
    :place => @kept.push(@made)
    :slip => @slip_marker()
    :remove => @passed += 1
    :inside => fail Mishap.marker_inside(name)
  }
}

fn Hands.slip_marker(edit self) {
  @kept.push(@made)
  @passed += 1
}

// A full row slips the markers that are left, and a short row leaves them behind.
fn Hands.turned(self, is_full: Bool) -> Fabric {
  needles = Needles { ahead: @made, behind: @stitches - @used }
  unmet = @found[@passed..].map(place => @made + place - @used)
  if @kept.size + unmet.size > max_markers { fail TooManyMarkers {} }

  side = @start.markers.facing
  Fabric {
    needles,
    markers: Markers {
      places: seen_from(side, @kept + unmet, to_count(needles.total())),
      facing: side.opposite(),
      behind: if is_full { 0 } else { unmet.size },
    },
  }
}
