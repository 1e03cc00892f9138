// Why many stitches can be worked at once.
part of by_hand

spec fn size_of(step: Step) -> Int {
  claim result >= 1

  match step.action {
    :stitch(..) => 1
    :group(inner) | :to_marker(inner, _) => 1 + inner.sum(part => size_of(part))
  }
}

spec fn size_of_all(steps: [Step]) -> Int { steps.sum(step => size_of(step)) }

// Until they need a stitch beyond a marker, steps with no marker steps just add up.
pub proof fn clear_stitches(found: [Int], stitch: Stitch, done: Int, times: Int, grip: Grip) {
  require stitch.marking is none and 0 <= done <= times
  require is_clear(found, grip, stitch.effect.used * done)
  claim after_stitches(found, stitch, times, grip) == after_stitches(
    found,
    stitch,
    times - done,
    grip.moved(stitch.effect.used * done, stitch.effect.made * done),
  )
  decreases done

  if done > 0 {
    clear_stitches(
      found,
      stitch,
      done - 1,
      times - 1,
      grip.moved(stitch.effect.used, stitch.effect.made),
    )
  }
}

proof fn clear_step(found: [Int], step: Step, grip: Grip) {
  require not is_marked(step) and is_clear(found, grip, exact_effect(step).0)
  claim after_step(found, step, grip) == grip.moved(exact_effect(step).0, exact_effect(step).1)
  decreases (size_of(step), 0)

  if step.action is :stitch(stitch, _) and step.times > 0 {
    clear_stitches(found, stitch, step.times, step.times, grip)
  }

  if step.action is :group(inner) and step.times > 0 {
    clear_repeats(found, inner, step.times, step.times, grip)
  }
}

proof fn clear_steps(found: [Int], steps: [Step], grip: Grip) {
  require (every step in steps { not is_marked(step) }) and is_clear(found, grip, used_by(steps))
  claim after_steps(found, steps, grip) == grip.moved(used_by(steps), made_by(steps))
  decreases (size_of_all(steps), 1)

  if steps.last() is some(last) {
    earlier = steps[..steps.size - 1]
    clear_steps(found, earlier, grip)
    clear_step(found, last, grip.moved(used_by(earlier), made_by(earlier)))
  }
}

pub proof fn clear_repeats(found: [Int], steps: [Step], done: Int, times: Int, grip: Grip) {
  require (every step in steps { not is_marked(step) }) and 0 <= done <= times
  require is_clear(found, grip, used_by(steps) * done)
  claim after_repeats(found, steps, times, grip) == after_repeats(
    found,
    steps,
    times - done,
    grip.moved(used_by(steps) * done, made_by(steps) * done),
  )
  decreases (size_of_all(steps), 2 + done)

  if done > 0 {
    clear_steps(found, steps, grip)
    clear_repeats(found, steps, done - 1, times - 1, grip.moved(used_by(steps), made_by(steps)))
  }
}

// Whether, if `after` has no new marker, `shifted` is the same with `more` on the right needle.
spec fn is_shifted(grip: Grip, after: Grip?, shifted: Grip?, more: Int) -> Bool {
  end = after else return true
  end.kept.size > grip.kept.size or (end.kept == grip.kept and shifted == end.moved(0, more))
}

proof fn shift_stitch(found: [Int], stitch: Stitch, grip: Grip, more: Int) {
  claim is_shifted(
    grip,
    after_stitch(found, stitch, grip),
    after_stitch(found, stitch, grip.moved(0, more)),
    more,
  )
  decreases max(found.size - grip.passed, 0)

  if 0 <= grip.passed < found.size { shift_stitch(found, stitch, grip.slipped(), more) }
}

proof fn shift_stitches(found: [Int], stitch: Stitch, times: Int, grip: Grip, more: Int) {
  claim is_shifted(
    grip,
    after_stitches(found, stitch, times, grip),
    after_stitches(found, stitch, times, grip.moved(0, more)),
    more,
  )
  decreases max(times, 0)

  if times > 0 and after_stitch(found, stitch, grip) is some(next) {
    shift_stitch(found, stitch, grip, more)
    shift_stitches(found, stitch, times - 1, next, more)
  }
}

proof fn shift_step(found: [Int], step: Step, grip: Grip, more: Int) {
  claim is_shifted(
    grip,
    after_step(found, step, grip),
    after_step(found, step, grip.moved(0, more)),
    more,
  )
  decreases (size_of(step), 0)

  if step.action is :stitch(stitch, _) { shift_stitches(found, stitch, step.times, grip, more) }
  if step.action is :group(inner) { shift_repeats(found, inner, step.times, grip, more) }
}

proof fn shift_steps(found: [Int], steps: [Step], grip: Grip, more: Int) {
  claim is_shifted(
    grip,
    after_steps(found, steps, grip),
    after_steps(found, steps, grip.moved(0, more)),
    more,
  )
  decreases (size_of_all(steps), 1)

  if steps.last() is some(last)
      and after_steps(found, steps[..steps.size - 1], grip) is some(next) {
    shift_steps(found, steps[..steps.size - 1], grip, more)
    shift_step(found, last, next, more)
  }
}

proof fn shift_repeats(found: [Int], steps: [Step], times: Int, grip: Grip, more: Int) {
  claim is_shifted(
    grip,
    after_repeats(found, steps, times, grip),
    after_repeats(found, steps, times, grip.moved(0, more)),
    more,
  )
  decreases (size_of_all(steps), 2 + max(times, 0))

  if times > 0 and after_steps(found, steps, grip) is some(next) {
    shift_steps(found, steps, grip, more)
    shift_repeats(found, steps, times - 1, next, more)
  }
}

// Steps that once do nothing but make stitches do that every time.
pub proof fn standing_still(found: [Int], steps: [Step], times: Int, grip: Grip, end: Grip) {
  spec made = end.made - grip.made

  require times >= 0 and after_steps(found, steps, grip) == end
  require end.used == grip.used and end.passed == grip.passed and end.kept.size == grip.kept.size

  claim end == grip.moved(0, made)
  claim after_repeats(found, steps, times, grip) == grip.moved(0, made * times)

  decreases times

  shift_steps(found, steps, grip, made)
  if times > 0 {
    standing_still(found, steps, times - 1, end, end.moved(0, made))
  }
}
