// A written row in one size, and the stitches that it uses and makes.
import ./count { Effect, Repeat, Shape }
import ./sizes { Span }
import ./stitches { Manner, Stitch, Term }
import ./words { Unreadable }

pub type Action =
  | stitch(Stitch, List<Manner>)
  | group(List<Step>)
  // They're worked until the next marker is `gap` stitches away. Such a step's `times` is always 1.
  | to_marker(List<Step>, gap: Size)

pub data Step { action: Action, times: Size, span: Span }

// The step with "3 times" after it. One that has a number already, as k2 does, gets brackets.
pub fn Step.repeated(take self, times: Size) -> Step {
  if @times == 1 { return Step { ..self, times } }
  Step { span: @span, times, action: :group([self]) }
}

// A step that's worked again and again until `last` stitches remain.
pub data OpenRepeat { step: Step, last: Size }

pub type Ending = full | turn | wrap_and_turn

// `stated` is the count that the designer wrote at the end of the row.
pub data Row {
  before: List<Step> = [],
  repeat: OpenRepeat? = none,
  after: List<Step> = [],
  ending: Ending = :full,
  stated: Size? = none,
}

// All of the row's steps, with its repeat worked this many times.
pub fn Row.steps(self, repeats: Size = 1) -> List<Step> {
  repeat = @repeat else return @before + @after
  @before
    + [Step { action: :group([repeat.step]), times: repeats, span: repeat.step.span }]
    + @after
}

// What a step uses and makes, however deep its repeats go. That leaves out any part that runs to a
// marker, which only marked_row can count.
pub spec fn exact_effect(step: Step) -> (Int, Int) {
  claim result.0 >= 0

  (used, made) = match step.action {
    :stitch(stitch, _) => (Int(stitch.effect.used), Int(stitch.effect.made))
    :group(steps) =>
      (steps.sum(inner => exact_effect(inner).0), steps.sum(inner => exact_effect(inner).1))
    :to_marker(..) => (0, 0)
  }

  (used * step.times, made * step.times)
}

pub fn Step.effect(self) -> Effect {
  claim if succeeds {
    result.used == exact_effect(self).0 and result.made == exact_effect(self).1
  }

  once = match @action {
    :stitch(stitch, _) => stitch.effect
    :group(steps) => effect_of(steps)
    :to_marker(..) => Effect {}
  }

  once.times(@times)
}

pub fn effect_of(steps: [Step]) -> Effect {
  claim if succeeds {
    result.used == steps.sum(step => exact_effect(step).0)
      and result.made == steps.sum(step => exact_effect(step).1)
  }

  var total = Effect {}
  for step in steps { total = total.then(step.effect()) }
  total
}

// All that the row says about its count. It's none if a number is out of range.
pub spec fn exact_shape(row: Row) -> Shape? {
  opaque

  edges = row.before + row.after
  fixed = Effect {
    used: try as_count(edges.sum(step => exact_effect(step).0)),
    made: try as_count(edges.sum(step => exact_effect(step).1)),
  }

  repeat = row.repeat else return match row.ending {
    :full => Shape { fixed }
    :turn => Shape { fixed, stretch: :turn }
    :wrap_and_turn => Shape { fixed, stretch: :turn, unworked: 1 }
  }

  (used, made) =
    (try as_count(exact_effect(repeat.step).0), try as_count(exact_effect(repeat.step).1))
  if used == 0 { return none }
  unworked = try as_count(repeat.last - row.after.sum(step => exact_effect(step).0))
  Shape { fixed, stretch: :repeat(Repeat { used, made }), unworked }
}

spec fn as_count(number: Int) -> Size? {
  if 0 <= number <= Size.largest() { number } else { none }
}

// Fails with Unreadable if no number of stitches could suit the row.
pub fn Row.shape(self) -> Shape {
  // A row that doesn't turn has to use every stitch.
  claim if succeeds and @ending is :full { result.unworked == 0 and result.stretch is not :turn }

  // Every step is counted, and the repeat stops where the row says.
  claim if succeeds {
    result.fixed.used == (@before + @after).sum(step => exact_effect(step).0)
      and result.fixed.made == (@before + @after).sum(step => exact_effect(step).1)
  }

  claim if succeeds { (result.stretch is :repeat(_)) == (@repeat is not none) }
  claim if succeeds and @repeat is some(open) and result.stretch is :repeat(stride) {
    stride.used == exact_effect(open.step).0
      and stride.made == exact_effect(open.step).1
      and open.last == result.unworked + @after.sum(step => exact_effect(step).0)
  }

  claim if succeeds { exact_shape(self) == result }

  // A full row is refused only if its repeat never ends, or doesn't stop where the rest begins.
  claim if @ending is :full and fails Unreadable {
    @repeat is some(open)
      and (exact_effect(open.step).0 == 0 or open.last != @after.sum(step => exact_effect(step).0))
  }

  after = effect_of(@after)
  fixed = effect_of(@before).then(after)

  // A wrap needs a stitch to go round.
  least_unworked = if @ending is :wrap_and_turn { 1 } else { 0 }
  repeat = @repeat else {
    stretch: count.Stretch = if @ending is :full { :fixed } else { :turn }
    return Shape { fixed, stretch, unworked: least_unworked }
  }

  each = repeat.step.effect()
  if each.used == 0 {
    fail Unreadable { message: "The repeat uses no stitches, so it would never get to the end." }
  }

  unworked = repeat.last - after.used
  if unworked < 0 or (unworked > 0 and @ending is :full) {
    stop = if repeat.last == 0 { "at the end" } else { "with {sts(repeat.last)} to go" }
    fail Unreadable {
      message: "The repeat stops {stop}, but the rest of the row uses {sts(after.used)}.",
    }
  }

  if unworked < least_unworked {
    fail Unreadable { message: "There's no stitch left to wrap." }
  }

  Shape { fixed, stretch: :repeat(Repeat { used: each.used, made: each.made }), unworked }
}

// Writes steps in a standard form, which reads back the same.
pub fn written(steps: [Step]) -> Text {
  List.filled_by(steps.size, at => steps[at].written(follows_step: at > 0)).join(", ")
}

fn Step.written(self, follows_step: Bool) -> Text {
  if @action is :stitch(stitch, manners) and stitch.takes_count {
    return "{stitch.name}{@times}{written_manners(manners)}"
  }

  once = @action.written(follows_step)
  if @times == 1 { once } else if @times == 2 { "{once} twice" } else { "{once} {@times} times" }
}

fn Action.written(self, follows_step: Bool) -> Text {
  match self {
    :stitch(stitch, manners) => "{stitch.name}{written_manners(manners)}"
    :group(steps) => "({written(steps)})"
    :to_marker(steps, gap) => {
      stop = if gap == 0 { "marker" } else { "{sts(gap)} before marker" }
      "{written_to_run_on(steps, follows_step)} to {stop}"
    }
  }
}

// Writes steps that "to end", "to last" or "to marker" will follow.
pub fn written_to_run_on(steps: [Step], follows_step: Bool) -> Text {
  match steps {
    [step] if not needs_brackets(step, follows_step) => step.action.written(follows_step)
    else => "({written(steps)})"
  }
}

// Whether a repeat of just this step could be misread without them. "Sl1, k1, psso" is one step,
// but is written as several.
fn needs_brackets(step: Step, follows_step: Bool) -> Bool {
  :stitch(stitch, _) = step.action else return true
  step.times != 1 or not stitch.parts.is_empty() or (follows_step and not stitch.is_plain())
}

fn written_manners(manners: [Manner]) -> Text { manners.map(manner => " {manner.name}").join("") }

// Leaves out what's worked no times.
pub fn worked(steps: [Step]) -> List<Step> {
  steps.filter_map(step => {
    if step.times == 0 { return none }
    if step.action is :to_marker(part, gap) {
      return Step { ..step, action: :to_marker(worked(part), gap) }
    }

    :group(inner) = step.action else return step
    inside = worked(inner)
    if inside.is_empty() { none } else { Step { ..step, action: :group(inside) } }
  })
}

// Whether the step is worked, and does something with a marker.
pub spec fn is_marked(step: Step) -> Bool {
  match step.action {
    :stitch(stitch, _) => step.times > 0 and stitch.marking is not none
    :group(steps) => step.times > 0 and any inner in steps { is_marked(inner) }
    :to_marker(..) => true
  }
}

pub spec fn is_marked_row(row: Row) -> Bool {
  (any step in row.before { is_marked(step) })
    or (row.repeat is some(open) and is_marked(open.step))
    or any step in row.after { is_marked(step) }
}

pub fn Row.has_markers(self) -> Bool {
  claim result == is_marked_row(self)

  has_markers(@before) or (@repeat is some(open) and open.step.has_markers()) or has_markers(@after)
}

pub fn has_markers(steps: [Step]) -> Bool {
  claim result == any step in steps { is_marked(step) }

  steps.any(step => step.has_markers())
}

fn Step.has_markers(self) -> Bool {
  claim result == is_marked(self)

  match @action {
    :stitch(stitch, _) => @times > 0 and stitch.marking is not none
    :group(inner) => @times > 0 and has_markers(inner)
    :to_marker(..) => true
  }
}

// Whether any part that's worked runs to a marker.
pub fn runs_to_marker(steps: [Step]) -> Bool {
  steps.any(step => {
    if step.times == 0 { return false }
    step.action is :to_marker(..) or (step.action is :group(inner) and runs_to_marker(inner))
  })
}

// Each stitch and manner that these steps are written with, once.
pub fn terms(steps: [Step]) -> List<Term> {
  var found = Set<Term>()
  for step in steps {
    found.extend(match step.action {
      :stitch(stitch, manners) => stitch.terms() + manners.map(manner => manner.term())
      :group(inner) | :to_marker(inner, _) => terms(inner)
    })
  }

  found.keys()
}

pub fn sts(count: Int) -> Text {
  if count == 1 { "1 st" } else { "{count} sts" }
}
