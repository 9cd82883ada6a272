// Why the check is sound. Run side by side, the two programs always agree on the live variables.
// The lemmas cover the paired and skipped statements that the prover needs help with.
part of equivalence

spec fn includes(larger: Set<Variable>, smaller: Set<Variable>) -> Bool {
  every variable in smaller { larger.has(variable) }
}

// Each variable that was in one of two sets still is.
spec fn loses_none(
  a: Set<Variable>,
  b: Set<Variable>,
  old_a: Set<Variable>,
  old_b: Set<Variable>,
) -> Bool {
  every variable: Variable {
    if old_a.has(variable) or old_b.has(variable) { a.has(variable) or b.has(variable) }
  }
}

spec fn has_reads(live: Set<Variable>, work: Work) -> Bool {
  every variable in work.reads { live.has(variable) }
}

spec fn agree(a: Memory, b: Memory, live: Set<Variable>) -> Bool {
  every variable in live { identical(lookup(a, variable), lookup(b, variable)) }
}

// If the first run succeeded, so did the second, and they agree.
spec fn matches(full_end: Memory?, short_end: Memory?, live: Set<Variable>) -> Bool {
  if full_end is some(a) { short_end is some(b) and agree(a, b, live) } else { true }
}

// Runs that agree on `before` at the start will agree on `after` at the end.
spec fn simulates(
  full: Statement,
  short: Statement,
  before: Set<Variable>,
  after: Set<Variable>,
) -> Bool {
  every a: Memory, b: Memory, files: Files {
    if agree(a, b, before) {
      matches(after_statement(full, a, files), after_statement(short, b, files), after)
    }
  }
}

spec fn block_simulates(
  full: [Statement],
  short: [Statement],
  before: Set<Variable>,
  after: Set<Variable>,
) -> Bool {
  every a: Memory, b: Memory, files: Files {
    if agree(a, b, before) {
      matches(after_block(full, a, files), after_block(short, b, files), after)
    }
  }
}

// If the run succeeded, what's live is as it was, apart from a dataset that's going to be put back.
spec fn is_unchanged(start: Memory, end: Memory?, live: Set<Variable>, is_preserved: Bool) -> Bool {
  memory = end else return true
  every variable in live {
    (is_preserved and variable.is_in_dataset())
      or identical(lookup(memory, variable), lookup(start, variable))
  }
}

spec fn leaves_alone(statement: Statement, live: Set<Variable>, is_preserved: Bool) -> Bool {
  every start: Memory, files: Files {
    is_unchanged(start, after_statement(statement, start, files), live, is_preserved)
  }
}

spec fn block_leaves_alone(block: [Statement], live: Set<Variable>, is_preserved: Bool) -> Bool {
  every start: Memory, files: Files {
    is_unchanged(start, after_block(block, start, files), live, is_preserved)
  }
}

// Whether agreeing on `before` is enough to agree on this variable after the step.
spec fn is_settled(step: Step, variable: Variable, before: Set<Variable>) -> Bool {
  if variable == step.target { return true }
  if variable.location() is some((place, part)) and step.target.replaced_place() == place {
    return every origin in step.work.action.origins() { before.has(origin.variable(part)) }
  }

  before.has(variable)
}

spec fn is_enough_for(step: Step, before: Set<Variable>, after: Set<Variable>) -> Bool {
  has_reads(before, step.work) and every variable in after { is_settled(step, variable, before) }
}

// The two runs may put different numbers in this column, but neither reads them.
spec fn is_unread_draw(step: Step, before: Set<Variable>, after: Set<Variable>) -> Bool {
  step.work.action is :draw
    and step.target is :column(_)
    and not after.has(step.target)
    and includes(before, after)
    and before.has(:file)
    and before.has(:rows)
    and before.has(:sequence)
}

// What a step does to each variable.
proof fn lookup_stored(memory: Memory, step: Step, value: Frozen<Value>, variable: Variable) {
  claim identical(
    lookup(stored(memory, step, value), variable),
    if variable == step.target {
      value
    } else if variable.location() is some((place, part)) and step.target.replaced_place() == place {
      carried(memory, step.work.action).get(part)
    } else {
      lookup(memory, variable)
    },
  )
}

proof fn same_carried(work: Work, part: Part, a: Memory, b: Memory, live: Set<Variable>) {
  require agree(a, b, live), has_reads(live, work)
  require every origin in work.action.origins() { live.has(origin.variable(part)) }
  claim identical(carried(a, work.action).get(part), carried(b, work.action).get(part))

  if work.action is :append(name) {
    same_part(:current, :file, a, b, live)
    same_part(:current, :rows, a, b, live)
    same_part(:current, part, a, b, live)
    same_part(:saved(name), :file, a, b, live)
    same_part(:saved(name), :rows, a, b, live)
    same_part(:saved(name), part, a, b, live)
  }
}

proof fn same_part(place: Place, part: Part, a: Memory, b: Memory, live: Set<Variable>) {
  require agree(a, b, live), live.has(place.variable(part))
  claim identical(dataset_at(a, place).get(part), dataset_at(b, place).get(part))
}

proof fn same_stored(
  step: Step,
  value: Frozen<Value>,
  a: Memory,
  b: Memory,
  before: Set<Variable>,
  after: Set<Variable>,
) {
  require agree(a, b, before), is_enough_for(step, before, after)
  claim agree(stored(a, step, value), stored(b, step, value), after)

  prove every variable in after {
    identical(lookup(stored(a, step, value), variable), lookup(stored(b, step, value), variable))
  } by {
    lookup_stored(a, step, value, variable)
    lookup_stored(b, step, value, variable)
    if variable != step.target
        and variable.location() is some((place, part))
        and step.target.replaced_place() == place {
      same_carried(step.work, part, a, b, before)
    }
  }
}

proof fn same_value(work: Work, a: Memory, b: Memory, live: Set<Variable>, files: Files) {
  require agree(a, b, live), has_reads(live, work)
  claim identical(value_of(work, a, files), value_of(work, b, files))
}

proof fn skipped_first(
  full: [Statement],
  short: [Statement],
  before: Set<Variable>,
  after: Set<Variable>,
) {
  require full.size > 0,
    leaves_alone(full[0], before, false),
    block_simulates(full[1..], short, before, after)
  claim block_simulates(full, short, before, after)
}

// What neither statement changes needs no check.
proof fn paired_apart(
  full: Statement,
  short: Statement,
  own_before: Set<Variable>,
  own_after: Set<Variable>,
  others: Set<Variable>,
  before: Set<Variable>,
  after: Set<Variable>,
) {
  require simulates(full, short, own_before, own_after)
  require leaves_alone(full, others, false), leaves_alone(short, others, false)
  require includes(before, own_before), includes(before, others)
  require every variable in after { own_after.has(variable) or others.has(variable) }
  claim simulates(full, short, before, after)

  prove every a: Memory, b: Memory, files: Files {
    if agree(a, b, before) {
      matches(after_statement(full, a, files), after_statement(short, b, files), after)
    }
  } by {
    prove agree(a, b, own_before) and agree(a, b, others)
  }
}

proof fn paired_steps(
  full: Statement,
  short: Statement,
  step: Step,
  before: Set<Variable>,
  after: Set<Variable>,
) {
  require full.kind == :step(step), short.kind == :step(step)
  require is_enough_for(step, before, after) or is_unread_draw(step, before, after)
  claim simulates(full, short, before, after)

  prove every a: Memory, b: Memory, files: Files {
    if agree(a, b, before) {
      matches(after_statement(full, a, files), after_statement(short, b, files), after)
    }
  } by {
    if is_unread_draw(step, before, after) {
      unread_draws(step, a, b, before, after, files)
    } else {
      same_value(step.work, a, b, before, files)
      if value_of(step.work, a, files) is some(value) {
        same_stored(step, value, a, b, before, after)
      }
    }
  }
}

proof fn unread_draws(
  step: Step,
  a: Memory,
  b: Memory,
  before: Set<Variable>,
  after: Set<Variable>,
  files: Files,
) {
  require agree(a, b, before), is_unread_draw(step, before, after)
  claim if value_of(step.work, a, files) is some(ours) {
    value_of(step.work, b, files) is some(theirs)
      and agree(stored(a, step, ours), stored(b, step, theirs), after)
  }

  draws_in_any_order(
    step.work,
    step.work.reads.map(variable => lookup(a, variable)),
    step.work.reads.map(variable => lookup(b, variable)),
    files,
  )
}

proof fn paired_branches(
  full: Statement,
  short: Statement,
  before: Set<Variable>,
  in_yes: Set<Variable>,
  in_no: Set<Variable>,
  after: Set<Variable>,
) {
  require full.kind is :branch(test, yes, no)
    and short.kind is :branch(short_test, short_yes, short_no)
    and test == short_test
    and has_reads(before, test)
    and block_simulates(yes, short_yes, in_yes, after)
    and block_simulates(no, short_no, in_no, after)
  require includes(before, in_yes), includes(before, in_no)
  claim simulates(full, short, before, after)

  if full.kind is :branch(test, _, _) {
    prove every a: Memory, b: Memory, files: Files {
      if agree(a, b, before) {
        matches(after_statement(full, a, files), after_statement(short, b, files), after)
      }
    } by {
      same_value(test, a, b, before, files)
      prove agree(a, b, in_yes) and agree(a, b, in_no)
    }
  }
}

proof fn paired_loops(
  full: Statement,
  short: Statement,
  live: Set<Variable>,
  after: Set<Variable>,
) {
  require full.kind is :repeat(test, body)
    and short.kind is :repeat(short_test, short_body)
    and test == short_test
    and has_reads(live, test)
    and block_simulates(body, short_body, live, live)
  require includes(live, after)
  claim simulates(full, short, live, after)

  if full.kind is :repeat(test, body) and short.kind is :repeat(_, short_body) {
    prove every a: Memory, b: Memory, files: Files {
      if agree(a, b, live) {
        matches(after_statement(full, a, files), after_statement(short, b, files), after)
      }
    } by {
      paired_passes(test, body, short_body, max_passes, a, b, live, files)
    }
  }
}

proof fn paired_passes(
  test: Work,
  full: [Statement],
  short: [Statement],
  passes: Int,
  a: Memory,
  b: Memory,
  live: Set<Variable>,
  files: Files,
) {
  require agree(a, b, live), has_reads(live, test), block_simulates(full, short, live, live)
  claim matches(
    after_loop(test, full, passes, a, files),
    after_loop(test, short, passes, b, files),
    live,
  )
  decreases max(passes, 0)

  same_value(test, a, b, live, files)
  if passes > 0
      and after_block(full, a, files) is some(next_a)
      and after_block(short, b, files) is some(next_b) {
    paired_passes(test, full, short, passes - 1, next_a, next_b, live, files)
  }
}

proof fn paired_preserves(
  full: Statement,
  short: Statement,
  before: Set<Variable>,
  in_body: Set<Variable>,
  results: Set<Variable>,
  after: Set<Variable>,
) {
  require full.kind is :preserve(body)
    and short.kind is :preserve(short_body)
    and block_simulates(body, short_body, in_body, results)
  require includes(before, in_body)
  require every variable in after {
    if variable.is_in_dataset() { before.has(variable) } else { results.has(variable) }
  }

  claim simulates(full, short, before, after)

  prove every a: Memory, b: Memory, files: Files {
    if agree(a, b, before) {
      matches(after_statement(full, a, files), after_statement(short, b, files), after)
    }
  } by {
    prove agree(a, b, in_body)
  }
}

proof fn skipped_loop(statement: Statement, live: Set<Variable>, is_preserved: Bool) {
  require statement.kind is :repeat(_, body) and block_leaves_alone(body, live, is_preserved)
  claim leaves_alone(statement, live, is_preserved)

  if statement.kind is :repeat(test, body) {
    prove every start: Memory, files: Files {
      is_unchanged(start, after_statement(statement, start, files), live, is_preserved)
    } by {
      skipped_passes(test, body, max_passes, start, live, is_preserved, files)
    }
  }
}

proof fn skipped_passes(
  test: Work,
  body: [Statement],
  passes: Int,
  start: Memory,
  live: Set<Variable>,
  is_preserved: Bool,
  files: Files,
) {
  require block_leaves_alone(body, live, is_preserved)
  claim is_unchanged(start, after_loop(test, body, passes, start, files), live, is_preserved)
  decreases max(passes, 0)

  if passes > 0 and after_block(body, start, files) is some(next) {
    skipped_passes(test, body, passes - 1, next, live, is_preserved, files)
  }
}

proof fn skipped_block(block: [Statement], live: Set<Variable>, is_preserved: Bool) {
  require every statement in block { leaves_alone(statement, live, is_preserved) }
  claim block_leaves_alone(block, live, is_preserved)

  if block.size > 0 { skipped_block(block[1..], live, is_preserved) }
}
