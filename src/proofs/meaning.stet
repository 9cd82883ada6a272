// Loading a saved dataset gives back the data as it was at its latest `save`.
part of meaning

spec fn is_copy(statement: Statement, from: Place, to: Place) -> Bool {
  statement.kind is :step(step)
    and step.target == to.variable(:file)
    and step.work.action == :copy_of(from)
}

// Whether a step that saves to this name is anywhere in the statement.
spec fn may_save(statement: Statement, name: Text) -> Bool {
  match statement.kind {
    :step(step) => step.target is :saved(saved, _) and saved == name
    :branch(_, yes, no) => (any inner in yes { may_save(inner, name) })
      or any inner in no { may_save(inner, name) }
    :repeat(_, body) | :preserve(body) => any inner in body { may_save(inner, name) }
  }
}

spec fn never_saves(block: [Statement], name: Text) -> Bool {
  every statement in block { not may_save(statement, name) }
}

spec fn has_same_parts(a: Values, b: Values) -> Bool {
  every part: Part { identical(a.get(part), b.get(part)) }
}

spec fn keeps_save(start: Memory, end: Memory?, name: Text) -> Bool {
  if end is some(memory) {
    identical(latest_save(memory.saves, name), latest_save(start.saves, name))
  }
}

// `between` can have any loads, appends, collapses, blocks and saves of other names.
pub proof fn loads_what_was_saved(
  save: Statement,
  between: [Statement],
  load: Statement,
  name: Text,
  start: Memory,
  files: Files,
) {
  require is_copy(save, :current, :saved(name)), is_copy(load, :saved(name), :current)
  require never_saves(between, name)
  claim if after_statement(save, start, files) is some(saved) {
    identical(saved.dataset, start.dataset)
  }

  claim if after_statement(save, start, files) is some(saved)
      and after_block(between, saved, files) is some(later)
      and after_statement(load, later, files) is some(loaded) {
    has_same_parts(loaded.dataset, start.dataset)
  }

  copies_exactly(save, :current, :saved(name), start, files)
  if after_statement(save, start, files) is some(saved) {
    block_keeps_save(between, name, saved, files)
    if after_block(between, saved, files) is some(later) {
      // The load is the same kind of copy as the save, the other way.
      copies_exactly(load, :saved(name), :current, later, files)
    }
  }
}

proof fn copies_exactly(statement: Statement, from: Place, to: Place, start: Memory, files: Files) {
  require is_copy(statement, from, to)
  claim if after_statement(statement, start, files) is some(end) {
    has_same_parts(dataset_at(end, to), dataset_at(start, from))
  }
}

proof fn block_keeps_save(block: [Statement], name: Text, start: Memory, files: Files) {
  require never_saves(block, name)
  claim keeps_save(start, after_block(block, start, files), name)

  if block.size > 0 {
    statement_keeps_save(block[0], name, start, files)
    if after_statement(block[0], start, files) is some(next) {
      block_keeps_save(block[1..], name, next, files)
    }
  }
}

proof fn statement_keeps_save(statement: Statement, name: Text, start: Memory, files: Files) {
  require not may_save(statement, name)
  claim keeps_save(start, after_statement(statement, start, files), name)

  match statement.kind {
    :step(_) => {}
    :branch(_, yes, no) => {
      block_keeps_save(yes, name, start, files)
      block_keeps_save(no, name, start, files)
    }
    :repeat(test, body) => loop_keeps_save(test, body, max_passes, name, start, files)
    :preserve(body) => block_keeps_save(body, name, start, files)
  }
}

proof fn loop_keeps_save(
  test: Work,
  body: [Statement],
  passes: Int,
  name: Text,
  start: Memory,
  files: Files,
) {
  require never_saves(body, name)
  claim keeps_save(start, after_loop(test, body, passes, start, files), name)

  block_keeps_save(body, name, start, files)
  if passes > 0 and after_block(body, start, files) is some(next) {
    loop_keeps_save(test, body, passes - 1, name, next, files)
  }
}
