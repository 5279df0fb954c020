// Proves that `roll_up` never finds more work than was really done.
part of rollup

pub spec fn new_work(story: [Tally]) -> Int { story.sum(tally => tally.seen + tally.unseen) }

// Whether all the counted time stayed in the tree, apart from what ended at the top.
pub spec fn loses_nothing(steps: [Step], story: [Tally]) -> Bool {
  every at in 0..min(steps.size, story.size) {
    if steps[at].parent is none {
      story[at].passed_up == if steps[at].after is none { -change(steps[at]) } else { 0 }
    }
  }
}

// `truth` is whatever really happened between the two samples.
pub proof fn no_work_is_counted_twice(steps: [Step], truth: [Tally]) {
  require is_ancestors_first(steps), could_have_happened(steps, truth)
  claim new_work(roll_up(steps)) <= new_work(truth)
  claim if loses_nothing(steps, truth) { new_work(roll_up(steps)) == new_work(truth) }
  claim if loses_nothing(steps, truth) { loses_nothing(steps, roll_up(steps)) }

  ours = roll_up(steps)

  // Both stories balance against the same readings, so they differ only in what leaves at the top.
  balances(steps, ours)

  // The prover finds this one by itself, but it's the other half of the argument.
  balances(steps, truth)

  // And ours lets the least leave.
  passes_up_least(steps, ours, truth, 0)
  passed_to_is_ordered(ours, truth, none)
  if loses_nothing(steps, truth) {
    prove every at in 0..steps.size { passed_to(ours, Size(at)) >= 0 }

    passed_to_is_ordered(truth, ours, none)
  }
}

// How much the kernel's totals for a process changed.
pub spec fn change(step: Step) -> Int {
  remaining = if step.after is some(after) { after.own + after.children } else { 0 }
  remaining - step.before.own - step.before.children
}

// In every story, the new work is the change in the kernel's totals, plus what left at the top.
pub proof fn balances(steps: [Step], story: [Tally]) {
  require is_ancestors_first(steps), could_have_happened(steps, story)
  claim new_work(story) == steps.sum(step => change(step)) + passed_to(story, none)

  balances_so_far(steps, story, steps.size)
  all_is_passed_somewhere(story, steps.size)
}

spec fn passed_to_first(story: [Tally], count: Int) -> Int {
  story.sum(tally => if tally.parent is some(at) and at < count { tally.passed_up } else { 0 })
}

proof fn balances_so_far(steps: [Step], story: [Tally], count: Size) {
  require could_have_happened(steps, story), count <= steps.size
  claim new_work(story[..count]) + passed_to_first(story, count)
    == steps[..count].sum(step => change(step)) + story[..count].sum(tally => tally.passed_up)

  if count > 0 { balances_so_far(steps, story, count - 1) }
}

proof fn all_is_passed_somewhere(story: [Tally], count: Int) {
  require every tally in story {
    if tally.parent is some(at) { at < count }
  }

  claim story.sum(tally => tally.passed_up)
    == passed_to_first(story, count) + passed_to(story, none)
}

// No story passes up less than ours does. The induction runs from the last process to the first.
proof fn passes_up_least(steps: [Step], ours: [Tally], truth: [Tally], from: Size) {
  require is_ancestors_first(steps), from <= steps.size
  require could_have_happened(steps, ours), could_have_happened(steps, truth)
  require every tally in ours { tally.unseen == 0 or tally.passed_up == 0 }
  claim every at in from..steps.size { ours[at].passed_up <= truth[at].passed_up }
  decreases steps.size - from

  if from < steps.size { passes_up_least(steps, ours, truth, from + 1) }
}

proof fn passed_to_is_ordered(less: [Tally], more: [Tally], parent: Size?) {
  require less.size == more.size
  require every at in 0..less.size {
    less[at].parent == more[at].parent
      and (less[at].parent != parent or less[at].passed_up <= more[at].passed_up)
  }

  claim passed_to(less, parent) <= passed_to(more, parent)

  if less.size > 0 {
    passed_to_is_ordered(less[..less.size - 1], more[..more.size - 1], parent)
  }
}
