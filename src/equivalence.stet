// Checks that a slice makes the same table as the full script, on any data. It doesn't trust the
// graph, the selection or the listing: it goes backward through the two programs side by side,
// tracking which variables are live, meaning that the rest of the slice may still read them.
import ./program { Statement }
import ./step { Step }
import ./variable { Variable }

// `kept` says which sites of `full` should have a counterpart in `short`. It's only a hint for
// pairing them up, so a wrong one can't get a bad slice accepted.
pub fn is_faithful(full: [Statement], short: [Statement], kept: Set<Size>, output: Text) -> Bool {
  var live = Set.of([Variable.output(output)])
  check_block(full, short, kept, edit live)
}

// Each check_ function turns the variables that are live after some code into those live before it.
fn check_block(
  full: [Statement],
  short: [Statement],
  kept: Set<Size>,
  edit live: Set<Variable>,
) -> Bool {
  var unpaired = short.size
  for statement in reverse full {
    if kept.has(statement.site) {
      if unpaired == 0 or not check_pair(statement, short[unpaired - 1], kept, edit live) {
        return false
      }

      unpaired -= 1
    } else if not can_skip(statement, live) {
      return false
    }
  }

  unpaired == 0
}

fn check_pair(
  full: Statement,
  short: Statement,
  kept: Set<Size>,
  edit live: Set<Variable>,
) -> Bool {
  match (full.kind, short.kind) {
    (:step(step), :step(short_step)) => {
      check_step(step, edit live)
      step == short_step
    }
    (:branch(test, yes, no), :branch(short_test, short_yes, short_no)) => {
      var live_in_no = copy live
      if not check_block(yes, short_yes, kept, edit live) { return false }
      if not check_block(no, short_no, kept, edit live_in_no) { return false }
      live.add_all(live_in_no)
      live.extend(test.reads)
      test == short_test
    }
    (:repeat(test, body), :repeat(short_test, short_body)) => {
      live.extend(test.reads)
      check_passes(body, short_body, kept, edit live) and test == short_test
    }
    (:preserve(body), :preserve(short_body)) => {
      restored = live.filter(variable => variable.is_in_dataset())
      live.retain(variable => not variable.is_in_dataset())
      if not check_block(body, short_body, kept, edit live) { return false }
      live.add_all(restored)
      true
    }
    else => false
  }
}

fn check_step(step: Step, edit live: Set<Variable>) {
  if step.target is :file { live.retain(variable => not variable.is_in_dataset()) }
  live.swap_remove(step.target)
  live.extend(step.work.reads)
}

// Grows `live` until it has all that one pass needs from the pass before.
fn check_passes(
  full: [Statement],
  short: [Statement],
  kept: Set<Size>,
  edit live: Set<Variable>,
) -> Bool {
  loop {
    var needed = copy live
    if not check_block(full, short, kept, edit needed) { return false }
    if live.has_all(needed) { return true }
    live.add_all(needed)
  }
}

// A statement can be cut if it can't change a live variable.
fn can_skip(statement: Statement, live: Set<Variable>) -> Bool {
  match statement.kind {
    :step(step) => if step.target is :file {
      not live.any(variable => variable.is_in_dataset())
    } else {
      not live.has(step.target)
    }
    :branch(_, yes, no) => can_skip_all(yes, live) and can_skip_all(no, live)
    :repeat(_, body) => can_skip_all(body, live)
    :preserve(body) => can_skip_all(body, live.filter(variable => not variable.is_in_dataset()))
  }
}

fn can_skip_all(block: [Statement], live: Set<Variable>) -> Bool {
  for statement in block {
    if not can_skip(statement, live) { return false }
  }

  true
}
