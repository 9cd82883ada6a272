// Which variables each action looks at, in the form that proofs use. None of this is run: a step is
// proved to list exactly these, and the code that carries it out is proved to ask for no others.
import ./expression { Expression }
import ./step { Action, Content, Lookup }
import ./variable { Inputs, Variable }

pub spec fn action_needs(action: Action, variable: Variable) -> Bool {
  match action {
    :load(_) => false
    :copy_of(place) => variable == place.variable(:file)
    :append(name) => rows_need([], variable) or saved_rows_need(name, [], variable)
    :bring(lookup) => rows_need(lookup.keys, variable)
      or (lookup.source is :saved(name)
        and saved_rows_need(name, lookup.keys + [lookup.column], variable))
    :group_keys(keys) => rows_need(keys, variable)
    :derive(value, group_by) | :measure(value, group_by) | :keep(value, group_by) =>
      rows_need(group_by, variable) or expression_needs(value, variable)
    :scalar(value) | :seed(value) | :test(value) => expression_needs(value, variable)
    :draw => variable is :file | :rows | :order | :sequence
    :advance => variable is :file | :rows | :sequence
    :sort(keys) => variable is :file | :order
      or (variable is :column(name) and any key in keys { key.column == name })
    :add_panel(request) =>
      variable == :output(request.output) or content_needs(request.content, variable)
  }
}

pub spec fn content_needs(content: Content, variable: Variable) -> Bool {
  match content {
    :summarize(measures, group_by) => (group_by.size > 0 and rows_need(group_by, variable))
      or any measure in measures { expression_needs(measure.expression, variable) }
    :list(columns) => variable is :order or rows_need(columns, variable)
    :regress(outcome, regressors) => variable == :column(outcome) or rows_need(regressors, variable)
  }
}

// To look at these columns, in the rows that are left.
pub spec fn rows_need(columns: [Text], variable: Variable) -> Bool {
  variable is :file | :rows or (variable is :column(name) and columns.has(name))
}

// The same, in the dataset that was saved under this name.
pub spec fn saved_rows_need(name: Str, columns: [Text], variable: Variable) -> Bool {
  variable is :saved(saved, part)
    and saved == name
    and (part is :file | :rows or (part is :column(column) and columns.has(column)))
}

pub spec fn expression_needs(expression: Expression, variable: Variable) -> Bool {
  match expression {
    :number(_) | :missing | :text(_) => false
    :column(name) => variable is :file | :rows or variable == :column(name)
    :scalar(name) => variable == :scalar(name)
    :unary(_, x) => expression_needs(x, variable)
    :binary(_, x, y) => expression_needs(x, variable) or expression_needs(y, variable)
    :choose(condition, x, y) => expression_needs(condition, variable)
      or expression_needs(x, variable)
      or expression_needs(y, variable)
    :summary(summary, x) => variable is :file | :rows
      or (variable is :order and summary is :first | :last)
      or expression_needs(x, variable)
    :quantile(x, share) => variable is :file | :rows
      or expression_needs(x, variable)
      or expression_needs(share, variable)
    :window(_, x) => variable is :file | :rows | :order or expression_needs(x, variable)
  }
}

pub spec fn can_evaluate(inputs: Inputs, expression: Expression) -> Bool {
  every variable: Variable {
    if expression_needs(expression, variable) { inputs.has(variable) }
  }
}

pub spec fn can_bring(inputs: Inputs, lookup: Lookup) -> Bool {
  every variable: Variable {
    if action_needs(:bring(lookup), variable) { inputs.has(variable) }
  }
}

pub spec fn can_make(inputs: Inputs, content: Content) -> Bool {
  every variable: Variable {
    if content_needs(content, variable) { inputs.has(variable) }
  }
}
