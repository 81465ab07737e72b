// Runs rules that have passed the check, on a source that matches its schema. Null stands for an
// absent value.
import json { Tree }
import ./inputs { Input }
import ./syntax { Condition, Expression, PerItem, Rule, Table }

pub fn build_record(rules: [Rule], input: Input) -> Tree {
  var record = json.from_members([])
  apply_rules(edit record, rules, input)
  record
}

fn apply_rules(edit record: Tree, rules: [Rule], input: Input) {
  for rule in rules { apply_rule(edit record, rule, input) }
}

fn apply_rule(edit record: Tree, rule: Rule, input: Input) {
  match rule {
    :set(name, expression) => {
      value = evaluate(expression, input)
      if value is not :null { _ = record.put(name, value) }
    }
    :when(condition, then, otherwise) => if holds(condition, input) {
      apply_rules(edit record, then, input)
    } else {
      apply_rules(edit record, otherwise, input)
    }
  }
}

fn evaluate(expression: Expression, input: Input) -> Tree {
  match expression {
    :move(path) => input.get(path)
    :constant(value) => value
    :fallback(first, second) => {
      value = evaluate(first, input)
      if value is :null { evaluate(second, input) } else { value }
    }
    :list(items) => :list(items.map(item => evaluate(item, input)))
    :record(rules) => build_record(rules, input)
    :choice(condition, then, otherwise) => if holds(condition, input) {
      evaluate(then, input)
    } else {
      evaluate(otherwise, input)
    }
    :lookup(path, table) => look_up(input.get(path), table)
    :join(parts, separator) => match evaluate(parts, input) {
      :null => :null
      :list(items) => :text(joined(items, separator))
      else => panic("the check lets only a list be joined")
    }
    :each(each) => match input.get(each.list) {
      :null => :null
      :list(items) => :list(map_items(each, items, input))
      else => panic("the check lets only a list be mapped by item")
    }
  }
}

fn map_items(each: PerItem, items: [Tree], input: Input) -> List<Tree> {
  var mapped = List<Tree>()
  for item in items {
    item_input = Input.item(each.name, item, input)
    if holds(each.condition, item_input) { mapped.push(evaluate(each.item, item_input)) }
  }

  mapped
}

fn look_up(key: Tree, table: Table) -> Tree {
  if key is :null { return :null }

  // JSON has two ways to write the integer 0.
  is_minus_zero = key is :number(number) and number.source == "-0"
  table.get(if is_minus_zero { "0" } else { spelling(key) }) else :null
}

fn joined(parts: [Tree], separator: Str) -> Text {
  var text = ""
  for index, part in parts {
    if index > 0 { text.add(separator) }
    text.add(spelling(part))
  }

  text
}

fn spelling(scalar: Tree) -> Str {
  match scalar {
    :text(text) => text
    :number(number) => number.source
    :bool(true) => "true"
    :bool(false) => "false"
    :null | :list(_) | :object(_) => panic("the check lets only a scalar be spelled")
  }
}

fn holds(condition: Condition, input: Input) -> Bool {
  match condition {
    :present(path) => input.get(path) is not :null
    :equals(path, value) => is_same_scalar(input.get(path), value)
    :negated(inner) => not holds(inner, input)
    :all_of(parts) => parts.all(part => holds(part, input))
    :any_of(parts) => parts.any(part => holds(part, input))
  }
}

fn is_same_scalar(a: Tree, b: Tree) -> Bool {
  match (a, b) {
    (:text(x), :text(y)) => x == y
    (:bool(x), :bool(y)) => x == y
    (:number(x), :number(y)) => x.source == y.source or x.compare(y) == 0
    else => false
  }
}
