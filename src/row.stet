// A written row in one size, and the stitches that it uses and makes.
import ./count { Effect, Repeat, Shape }
import ./sizes { Span }
import ./stitches { Stitch }
import ./words { Unreadable }

// `manner` holds words such as "tbl", which don't affect the count.
pub type Action = stitch(Stitch, manner: Text) | group(List<Step>)

pub data Step { action: Action, times: Size, span: Span }

// A step that's worked again and again until `last` stitches remain.
pub data OpenRepeat { step: Step, last: Size }

pub type Ending = full | turn | wrap_and_turn

// `stated` is the count that the designer wrote at the end of the row.
pub data Row {
  before: List<Step> = [],
  repeat: OpenRepeat? = none,
  after: List<Step> = [],
  ending: Ending = :full,
  stated: Size? = none,
}

// All of the row's steps, with its repeat worked this many times.
pub fn Row.steps(self, repeats: Size = 1) -> List<Step> {
  repeat = @repeat else return @before + @after
  @before
    + [Step { action: :group([repeat.step]), times: repeats, span: repeat.step.span }]
    + @after
}

pub fn Action.effect(self) -> Effect {
  match self {
    :stitch(stitch, _) => stitch.effect
    :group(steps) => effect_of(steps)
  }
}

pub fn Step.effect(self) -> Effect { @action.effect().times(@times) }

pub fn effect_of(steps: [Step]) -> Effect {
  var total = Effect {}
  for step in steps { total = total.then(step.effect()) }
  total
}

// Fails with Unreadable if no number of stitches could suit the row.
pub fn Row.shape(self) -> Shape {
  // A row that doesn't turn has to use every stitch.
  claim if succeeds and @ending is :full { result.unworked == 0 and result.stretch is not :turn }

  after = effect_of(@after)
  fixed = effect_of(@before).then(after)

  // A wrap needs a stitch to go round.
  least_unworked = if @ending is :wrap_and_turn { 1 } else { 0 }
  repeat = @repeat else {
    stretch: count.Stretch = if @ending is :full { :fixed } else { :turn }
    return Shape { fixed, stretch, unworked: least_unworked }
  }

  each = repeat.step.effect()
  if each.used == 0 {
    fail Unreadable { message: "The repeat uses no stitches, so it would never get to the end." }
  }

  unworked = repeat.last - after.used
  if unworked < 0 or (unworked > 0 and @ending is :full) {
    stop = if repeat.last == 0 { "at the end" } else { "with {sts(repeat.last)} to go" }
    fail Unreadable {
      message: "The repeat stops {stop}, but the rest of the row uses {sts(after.used)}.",
    }
  }

  if unworked < least_unworked {
    fail Unreadable { message: "There's no stitch left to wrap." }
  }

  Shape { fixed, stretch: :repeat(Repeat { used: each.used, made: each.made }), unworked }
}

// Writes steps in a standard form, which reads back the same.
pub fn written(steps: [Step]) -> Text { steps.map(step => step.written()).join(", ") }

fn Step.written(self) -> Text {
  if @action is :stitch(stitch, manner) and stitch.takes_count {
    return "{stitch.name}{@times}{manner}"
  }

  once = @action.written()
  if @times == 1 { once } else if @times == 2 { "{once} twice" } else { "{once} {@times} times" }
}

pub fn Action.written(self) -> Text {
  match self {
    :stitch(stitch, manner) => "{stitch.name}{manner}"
    :group(steps) => "({written(steps)})"
  }
}

pub fn sts(count: Int) -> Text {
  if count == 1 { "1 st" } else { "{count} sts" }
}
