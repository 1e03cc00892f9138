// What a row with markers does, one stitch at a time. This is for claims, and is never run.
import ./count { Shape }
import ./markers { Fabric }
import ./row { Row, Step, exact_effect, is_marked }
import ./sides { Side }
import ./stitches { Stitch }

part proofs/by_hand

// The stitches and markers that have come off the left needle, and those on the right. In what
// follows, `found` has the places of the markers that the row found.
pub spec data Grip { used: Int, passed: Int, made: Int, kept: List<Int> }

pub spec fn Grip.moved(self, used: Int, made: Int) -> Grip {
  Grip { ..self, used: @used + used, made: @made + made }
}

pub spec fn Grip.slipped(self) -> Grip {
  Grip { ..self, passed: @passed + 1, kept: @kept + [@made] }
}

// It's none if the stitch can't be worked there.
pub spec fn after_stitch(found: [Int], stitch: Stitch, grip: Grip) -> Grip? {
  decreases max(found.size - grip.passed, 0)

  next = found.get(grip.passed)
  match stitch.marking {
    some(:place) => Grip { ..grip, kept: grip.kept + [grip.made] }
    some(:slip) if next == grip.used => grip.slipped()
    some(:remove) if next == grip.used => Grip { ..grip, passed: grip.passed + 1 }
    none if is_clear(found, grip, stitch.effect.used) =>
      grip.moved(stitch.effect.used, stitch.effect.made)
    none if next == grip.used => after_stitch(found, stitch, grip.slipped())
    else => none
  }
}

// Whether none of the next few stitches is beyond a marker.
pub spec fn is_clear(found: [Int], grip: Grip, stitches: Int) -> Bool {
  place = found.get(grip.passed) else return true
  stitches == 0 or grip.used + stitches <= place
}

pub spec fn after_stitches(found: [Int], stitch: Stitch, times: Int, grip: Grip) -> Grip? {
  if times <= 0 { return grip }
  after_stitches(found, stitch, times - 1, try after_stitch(found, stitch, grip))
}

pub spec fn used_by(steps: [Step]) -> Int { steps.sum(step => exact_effect(step).0) }
pub spec fn made_by(steps: [Step]) -> Int { steps.sum(step => exact_effect(step).1) }

// How many times these steps have to be worked to use just this many stitches.
pub spec fn repeats_in(steps: [Step], stitches: Int) -> Int? {
  stride = used_by(steps)
  if stride > 0 and stitches >= 0 and stitches % stride == 0 { stitches / stride } else { none }
}

pub spec fn after_step(found: [Int], step: Step, grip: Grip) -> Grip? {
  decreases (size_of(step), 0)

  match step.action {
    :stitch(stitch, _) => after_stitches(found, stitch, step.times, grip)
    :group(inner) => after_repeats(found, inner, step.times, grip)
    :to_marker(inner, gap) => {
      distance = (try found.get(grip.passed)) - grip.used
      after_repeats(found, inner, try repeats_in(inner, distance - gap), grip)
    }
  }
}

pub spec fn after_steps(found: [Int], steps: [Step], grip: Grip) -> Grip? {
  decreases (size_of_all(steps), 1)

  last = steps.last() else return grip
  after_step(found, last, try after_steps(found, steps[..steps.size - 1], grip))
}

pub spec fn after_repeats(found: [Int], steps: [Step], times: Int, grip: Grip) -> Grip? {
  decreases (size_of_all(steps), 2 + max(times, 0))

  if times <= 0 { return grip }
  after_repeats(found, steps, times - 1, try after_steps(found, steps, grip))
}

// Whether the step uses the stitches that its effect says, wherever the markers are.
pub spec fn is_fixed(step: Step) -> Bool {
  match step.action {
    :stitch(stitch, _) => stitch.marking is none | some(:inside) or stitch.effect.used == 0
    :group(steps) => step.times == 0 or every inner in steps { is_fixed(inner) }
    :to_marker(..) => false
  }
}

pub spec fn are_fixed(steps: [Step]) -> Bool {
  every step in steps { is_fixed(step) }
}

// Whether this is the row's shape, and no part runs to a marker in or after its "to end" part.
pub spec fn has_shape(written: Row, shape: Shape) -> Bool {
  (written.shape() returns own and own == shape) and match written.repeat {
    some(open) => is_fixed(open.step) and are_fixed(written.after)
    none => written.after.size == 0
  }
}

// A full row has to use all the `stitches`, and a wrap needs one to go round.
pub spec fn after_row(found: [Int], stitches: Int, written: Row, start: Grip) -> Grip? {
  var grip = try after_steps(found, written.before, start)
  if written.repeat is some(open) {
    times = try repeats_in([open.step], stitches - grip.used - open.last)
    grip = try after_repeats(found, [open.step], times, grip)
  }

  end = try after_steps(found, written.after, grip)
  ends_well = match written.ending {
    :full => end.used == stitches
    :turn => end.used <= stitches
    :wrap_and_turn => end.used < stitches
  }

  if ends_well { end } else { none }
}

// Whether this side meets the fabric's markers at these places.
pub spec fn meets(side: Side, fabric: Fabric, met: [Int]) -> Bool {
  places = fabric.markers.places
  met.size == places.size and every at in 0..met.size {
    met[at]
      == if side is :right {
        places[at]
      } else {
        fabric.needles.total() - places[met.size - 1 - at]
      }
  }
}

// Whether a knitter who works the row, and turns, is left with the fabric `after`.
pub spec fn leads_to(before: Fabric, written: Row, after: Fabric) -> Bool {
  (side, passed, behind) = (before.markers.facing, before.markers.behind, before.needles.behind)
  any found: List<Int> {
    meets(side, before, found)
      and passed <= found.size
      and after_row(found, before.needles.total(), written, Grip {
        used: behind,
        passed,
        made: behind,
        kept: found[..passed],
      }) is some(end)
      and 0 <= end.passed <= found.size
      and after.needles.ahead == end.made
      and after.needles.behind == before.needles.total() - end.used
      and meets(
        side,
        after,
        end.kept + found[end.passed..].map(place => end.made + place - end.used),
      )
      and after.markers.facing == side.opposite()
      and after.markers.behind == if written.ending is :full { 0 } else { found.size - end.passed }
  }
}
