// Checks that a slice has only the full script's statements, in order, and makes the same table on
// any data. It doesn't trust the graph, the selection or the listing: it goes backward through the
// two programs side by side, tracking which variables are live, meaning that the rest of the slice
// may still read them.
part proofs/equivalence

import ./computation { Files, draws_in_any_order }
import ./live { Live }
import ./meaning {
  Memory, after_block, after_loop, after_statement, carried, dataset_at, empty_memory, lookup,
  max_passes, stored, value_of,
}
import ./program { Statement }
import ./step { Step, Work }
import ./variable { Part, Place, Value, Variable }

// On any data, if `full` runs successfully, so does `short`, and it ends with the same table.
pub spec fn reproduces(full: [Statement], short: [Statement], output: Text) -> Bool {
  every files: Files {
    if after_block(full, empty_memory(), files) is some(full_end) {
      after_block(short, empty_memory(), files) is some(short_end)
        and identical(lookup(full_end, :output(output)), lookup(short_end, :output(output)))
    }
  }
}

// `short` is what's left of `full` when some statements are deleted. None is added, changed,
// repeated or moved, whether within its block or to another.
pub spec fn is_cut_from(short: [Statement], full: [Statement]) -> Bool {
  if full.size == 0 { return short.size == 0 }
  is_cut_from(short, full[1..])
    or (short.size > 0 and is_copy_of(short[0], full[0]) and is_cut_from(short[1..], full[1..]))
}

// The two are alike, except that statements may have been deleted inside a block.
pub spec fn is_copy_of(short: Statement, full: Statement) -> Bool {
  match full.kind {
    :step(step) => short.kind is :step(short_step) and short_step == step
    :branch(test, yes, no) => short.kind is :branch(short_test, short_yes, short_no)
      and short_test == test
      and is_cut_from(short_yes, yes)
      and is_cut_from(short_no, no)
    :repeat(test, body) => short.kind is :repeat(short_test, short_body)
      and short_test == test
      and is_cut_from(short_body, body)
    :preserve(body) => short.kind is :preserve(short_body) and is_cut_from(short_body, body)
  }
}

// `kept` says which sites of `full` should have a counterpart in `short`. `looped` has variables to
// start with at a `while`, which might otherwise take a round each to find. A wrong hint can't get
// a bad slice accepted.
data Hints { kept: read Set<Size>, looped: read Map<Size, List<Variable>> }

pub fn is_faithful(
  full: [Statement],
  short: [Statement],
  kept: Set<Size>,
  output: Text,
  looped: Map<Size, List<Variable>> = Map(),
) -> Bool {
  claim if result { reproduces(full, short, output) }
  claim if result { is_cut_from(short, full) }

  var live = Live()
  live.add(:output(output))
  check_block(full, short, Hints { kept, looped }, edit live)
}

// Each check_ function turns the variables that are live after some code into those live before it.
fn check_block(full: [Statement], short: [Statement], hints: Hints, edit live: Live) -> Bool {
  claim if result { block_simulates(full, short, live.all, old live.all) }
  claim if result { is_cut_from(short, full) }

  var unpaired = short.size
  for at, statement in reverse full {
    invariant block_simulates(full[at..], short[unpaired..], live.all, old live.all)
    invariant is_cut_from(short[unpaired..], full[at..])

    if hints.kept.has(statement.site) {
      if unpaired == 0 { return false }
      unpaired -= 1
      if not check_apart(statement, short[unpaired], hints, edit live) { return false }
    } else {
      if not can_skip(statement, live, false) { return false }

      // The full run moves on alone, and still agrees with the slice on what's live.
      proof skipped_first(full[at..], short[unpaired..], live.all, old live.all)
    }
  }

  unpaired == 0
}

// A block's check copies what's live, so it's given just the variables that the block mentions.
fn check_apart(full: Statement, short: Statement, hints: Hints, edit live: Live) -> Bool {
  claim if result { simulates(full, short, live.all, old live.all) }
  claim if result { is_copy_of(short, full) }

  if full.kind is :step(_) { return check_pair(full, short, hints, edit live) }
  var mentioned = Live()
  move_mentioned(full, edit live, edit mentioned)
  if not can_skip(full, live, false) or not can_skip(short, live, false) { return false }
  spec others = live.all
  spec after = mentioned.all
  if not check_pair(full, short, hints, edit mentioned) { return false }
  live.extend(mentioned.all.keys())
  proof paired_apart(full, short, mentioned.all, after, others, live.all, old live.all)
  true
}

fn move_mentioned(statement: Statement, edit from: Live, edit to: Live) {
  claim loses_none(from.all, to.all, old from.all, old to.all)

  match statement.kind {
    :step(step) => {
      if step.target.replaced_place() is some(place) {
        move_datasets(step.work.action.origins() + [place], edit from, edit to)
      }

      move_variables([step.target], edit from, edit to)
      move_variables(step.work.reads, edit from, edit to)
    }
    :branch(test, yes, no) => {
      move_variables(test.reads, edit from, edit to)
      for inner in yes { move_mentioned(inner, edit from, edit to) }
      for inner in no { move_mentioned(inner, edit from, edit to) }
    }
    :repeat(test, body) => {
      move_variables(test.reads, edit from, edit to)
      for inner in body { move_mentioned(inner, edit from, edit to) }
    }
    :preserve(body) => for inner in body { move_mentioned(inner, edit from, edit to) }
  }
}

fn move_datasets(places: [Place], edit from: Live, edit to: Live) {
  claim loses_none(from.all, to.all, old from.all, old to.all)

  for place in places { to.extend(from.remove_parts_of(place)) }
}

fn move_variables(variables: [Variable], edit from: Live, edit to: Live) {
  claim loses_none(from.all, to.all, old from.all, old to.all)

  for variable in variables {
    if from.remove(variable) { to.add(variable) }
  }
}

fn check_pair(full: Statement, short: Statement, hints: Hints, edit live: Live) -> Bool {
  claim if result { simulates(full, short, live.all, old live.all) }
  claim if result { is_copy_of(short, full) }

  match (full.kind, short.kind) {
    (:step(step), :step(short_step)) if step == short_step => {
      check_step(step, edit live)
      proof paired_steps(full, short, step, live.all, old live.all)
    }
    (:branch(test, yes, no), :branch(short_test, short_yes, short_no)) if test == short_test => {
      var live_in_no = copy live
      if not check_block(yes, short_yes, hints, edit live) { return false }
      if not check_block(no, short_no, hints, edit live_in_no) { return false }
      spec live_in_yes = live.all
      live.extend(live_in_no.all.keys())
      live.extend(test.reads)
      proof paired_branches(full, short, live.all, live_in_yes, live_in_no.all, old live.all)
    }
    (:repeat(test, body), :repeat(short_test, short_body)) if test == short_test => {
      live.extend(test.reads)
      if hints.looped.get(full.site) is some(expected) { live.extend(expected) }
      if not check_passes(body, short_body, hints, edit live) { return false }
      proof paired_loops(full, short, live.all, old live.all)
    }
    (:preserve(body), :preserve(short_body)) => {
      restored = live.remove_parts_of(:current)
      spec results = live.all
      if not check_block(body, short_body, hints, edit live) { return false }
      spec live_in_body = live.all
      live.extend(restored)
      proof paired_preserves(full, short, live.all, live_in_body, results, old live.all)
    }
    else => return false
  }

  true
}

fn check_step(step: Step, edit live: Live) {
  claim is_enough_for(step, live.all, old live.all) or is_unread_draw(step, live.all, old live.all)

  // If a draw's column is never read, it's enough that the step succeeds, which it does in any
  // order.
  if step.work.action is :draw and step.target is :column(_) and not live.all.has(step.target) {
    live.extend([:file, :rows, :sequence])
    return
  }

  if step.target.replaced_place() is some(place) {
    carry_back(place, step.work.action.origins(), edit live)
  }

  live.remove(step.target)
  live.extend(step.work.reads)
}

// Each live part of a dataset that's replaced is live in those that it's carried over from instead.
fn carry_back(place: Place, origins: [Place], edit live: Live) {
  claim every variable in old live.all {
    if variable.location() is some((at, part)) and at == place {
      every origin in origins { live.all.has(origin.variable(part)) }
    } else {
      live.all.has(variable)
    }
  }

  replaced = live.remove_parts_of(place)
  spec others = live.all
  for done, variable in replaced {
    invariant includes(live.all, others)
    invariant every earlier in replaced[..done] {
      if earlier.location() is some((_, part)) {
        every origin in origins { live.all.has(origin.variable(part)) }
      }
    }

    (_, part) = variable.location() else panic("it's part of a dataset")
    live.extend(origins.map(origin => origin.variable(part)))
  }
}

// Grows `live` until it has all that one pass needs from the pass before.
fn check_passes(full: [Statement], short: [Statement], hints: Hints, edit live: Live) -> Bool {
  claim if result {
    includes(live.all, old live.all) and block_simulates(full, short, live.all, live.all)
  }

  claim if result { is_cut_from(short, full) }

  loop {
    var needed = copy live
    if not check_block(full, short, hints, edit needed) { return false }
    if live.all.has_all(needed.all) { return true }

    live.extend(needed.all.keys())
  }
}

// A statement can be cut if it can't change a live variable. The dataset doesn't count if it's
// going to be put back.
fn can_skip(statement: Statement, live: Live, is_preserved: Bool) -> Bool {
  claim if result { leaves_alone(statement, live.all, is_preserved) }

  match statement.kind {
    :step(step) => {
      if is_preserved and step.target.is_in_dataset() { return true }
      if live.all.has(step.target) { return false }
      if step.target.replaced_place() is some(place) and live.has_part_of(place) { return false }
    }
    :branch(_, yes, no) => {
      if not can_skip_all(yes, live, is_preserved) { return false }
      if not can_skip_all(no, live, is_preserved) { return false }
    }
    :repeat(_, body) => {
      if not can_skip_all(body, live, is_preserved) { return false }
      proof skipped_loop(statement, live.all, is_preserved)
    }
    :preserve(body) => {
      if not can_skip_all(body, live, true) { return false }
    }
  }

  true
}

fn can_skip_all(block: [Statement], live: Live, is_preserved: Bool) -> Bool {
  claim if result { block_leaves_alone(block, live.all, is_preserved) }

  for statement in block {
    if not can_skip(statement, live, is_preserved) { return false }
  }

  proof skipped_block(block, live.all, is_preserved)
  true
}
