// Runs rules that have passed the check, on a source that matches its schema. Null stands for an
// absent value.
import json { Tree }
import ./inputs { Input }
import ./syntax { Expression, Rule }

pub fn build_record(rules: [Rule], input: Input) -> Tree {
  var record = json.from_members([])
  apply_rules(edit record, rules, input)
  record
}

fn apply_rules(edit record: Tree, rules: [Rule], input: Input) {
  for rule in rules { apply_rule(edit record, rule, input) }
}

fn apply_rule(edit record: Tree, rule: Rule, input: Input) {
  match rule {
    :set(name, expression) => {
      value = evaluate(expression, input)
      if value is not :null { _ = record.put(name, value) }
    }
  }
}

fn evaluate(expression: Expression, input: Input) -> Tree {
  match expression {
    :move(path) => input.get(path)
    :constant(value) => value
    :fallback(first, second) => {
      value = evaluate(first, input)
      if value is :null { evaluate(second, input) } else { value }
    }
    :list(items) => :list(items.map(item => evaluate(item, input)))
    :record(rules) => build_record(rules, input)
  }
}
