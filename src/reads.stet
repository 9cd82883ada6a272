// Collects the variables that an action reads. It's proved to find just those in needs.stet.
import ./expression { Expression }
import ./needs { action_needs, content_needs, expression_needs, rows_need, saved_rows_need }
import ./step { Action, Content }
import ./variable { Variable }
import ./words { max_nesting }

pub type Reads { pub readonly variables: Set<Variable> }
  claim if @variables.has(:rows) { @variables.has(:file) }

pub fn Reads.new() -> Reads { Reads { variables: Set() } }

pub fn Reads.add_action(edit self, action: Action) {
  claim if succeeds {
    every variable: Variable {
      @variables.has(variable) == ((old @variables).has(variable) or action_needs(action, variable))
    }
  }

  match action {
    :load(_) => {}
    :copy_of(place) => @variables.add(place.variable(:file))
    :append(name) => {
      @add_rows_of([])
      @add_saved_rows_of(name, [])
    }
    :bring(lookup) => {
      @add_rows_of(lookup.keys)
      if lookup.source is :saved(name) { @add_saved_rows_of(name, lookup.keys + [lookup.column]) }
    }
    :group_keys(keys) => @add_rows_of(keys)
    :derive(value, group_by) | :measure(value, group_by) | :keep(value, group_by) => {
      @add_rows_of(group_by)
      @add_expression(value)
    }
    :scalar(value) | :seed(value) | :test(value) => @add_expression(value)
    :draw => @variables.extend([:file, :rows, :order, :sequence])
    :advance => @variables.extend([:file, :rows, :sequence])
    :sort(keys) => {
      // The order covers dropped rows too, so it doesn't depend on which those are.
      @variables.extend([:file, :order])
      for key in keys { @variables.add(:column(key.column)) }
    }
    :add_panel(request) => {
      @variables.add(:output(request.output))
      @add_content(request.content)
    }
  }
}

fn Reads.add_content(edit self, content: Content) {
  claim if succeeds {
    every variable: Variable {
      @variables.has(variable)
        == ((old @variables).has(variable) or content_needs(content, variable))
    }
  }

  match content {
    :summarize(measures, group_by) => {
      if not group_by.is_empty() { @add_rows_of(group_by) }
      for measure in measures { @add_expression(measure.expression) }
    }
    :list(columns) => {
      @add_rows_of(columns)
      @variables.add(:order)
    }
    :regress(outcome, regressors) => @add_rows_of([outcome] + regressors)
  }
}

// Whatever looks at the data depends on which rows are left.
fn Reads.add_rows_of(edit self, columns: [Text]) {
  claim every variable: Variable {
    @variables.has(variable) == ((old @variables).has(variable) or rows_need(columns, variable))
  }

  @variables.extend([:file, :rows])
  for name in columns { @variables.add(:column(name)) }
}

fn Reads.add_saved_rows_of(edit self, name: Str, columns: [Text]) {
  claim every variable: Variable {
    @variables.has(variable)
      == ((old @variables).has(variable) or saved_rows_need(name, columns, variable))
  }

  @variables.extend([:saved(name, :file), :saved(name, :rows)])
  for column in columns { @variables.add(:saved(name, :column(column))) }
}

fn Reads.add_expression(edit self, value: Expression) {
  claim if succeeds {
    every variable: Variable {
      @variables.has(variable)
        == ((old @variables).has(variable) or expression_needs(value, variable))
    }
  }

  max_depth max_nesting

  match value {
    :number(_) | :missing | :text(_) => {}
    :column(name) => @add_rows_of([name])
    :scalar(name) => @variables.add(:scalar(name))
    :unary(_, x) => @add_expression(x)
    :binary(_, x, y) => {
      @add_expression(x)
      @add_expression(y)
    }
    :choose(condition, x, y) => {
      @add_expression(condition)
      @add_expression(x)
      @add_expression(y)
    }
    :summary(summary, x) => {
      @add_rows_of([])
      if summary.uses_order { @variables.add(:order) }
      @add_expression(x)
    }
    :quantile(x, share) => {
      @add_rows_of([])
      @add_expression(x)
      @add_expression(share)
    }
    :window(_, x) => {
      @add_rows_of([])
      @variables.add(:order)
      @add_expression(x)
    }
  }
}
