// Lemmas which show that what the checker knows about a path is true of every valid source.
import json { Tree }
import ../inputs { Input }
import ../origins { Origin }
import ../scopes { Scope, implies_present }
import ../shapes { Kind, Schema, Shape }
import ../specs/typing
import ../specs/validity { conforms, field_of }
import ../syntax { Condition }

// Whether all that a scope says is true of an input.
pub spec fn agrees(input: Input, scope: Scope) -> Bool {
  match scope {
    :source(shape) =>
      input is :source(document) and document is not :null and conforms(document, shape)
    :branch(condition, outcome, outer) => allows(input, condition, outcome) and agrees(input, outer)
    :item(name, shape, list, outer) => input is :item(item_name, value, outer_input)
      and item_name == name
      and conforms(value, shape)
      and outer_input.value_at(list) is not :null
      and agrees(outer_input, outer)
  }
}

// Whether a condition can come out this way, going only by which values are present.
pub spec fn allows(input: Input, condition: Condition, outcome: Bool) -> Bool {
  match condition {
    :present(path) => outcome == (input.value_at(path) is not :null)
    :equals(path, _) => not outcome or input.value_at(path) is not :null
    :negated(inner) => allows(input, inner, not outcome)
    :all_of(parts) if outcome => every part in parts { allows(input, part, true) }
    :all_of(parts) => any part in parts { allows(input, part, false) }
    :any_of(parts) if outcome => any part in parts { allows(input, part, true) }
    :any_of(parts) => every part in parts { allows(input, part, false) }
  }
}

// These two are only used on a list's shape and a record's.
pub spec fn item_shape(list: Shape) -> Shape {
  if list.kind is :list(item) { item } else { list }
}

pub spec fn record_schema(record: Shape) -> Schema {
  if record.kind is :record(schema) { schema } else { Schema() }
}

pub proof fn moved_value_conforms(path: [Text], wanted: Shape, input: Input, scope: Scope) {
  require agrees(input, scope)
  require scope.shape_at(path) is some(found)
    and typing.fits(found.kind, wanted.kind, :path(path), scope)
  require wanted.is_optional or scope.is_certain(path)
  claim conforms(input.value_at(path), wanted)

  value_has_its_shape(path, input, scope)
  if scope.shape_at(path) is some(found) and input.value_at(path) is not :null {
    fitting_value_conforms(input.value_at(path), found, wanted, :path(path), input, scope)
  }
}

pub proof fn copied_value_conforms(
  name: Str,
  path: [Text],
  schema: Schema,
  input: Input,
  scope: Scope,
) {
  require agrees(input, scope), typing.can_copy_field(name, path, schema, scope)
  claim schema.get(name) is some(wanted) and conforms(field_of(input.value_at(path), name), wanted)

  value = field_of(input.value_at(path), name)
  value_has_its_shape(path, input, scope)
  field_comes_from(input.value_at(path), name, :path(path), input, scope)
  if scope.shape_at(path) is some(record)
      and scopes.shape_inside(record, name) is some(found)
      and value is not :null {
    if path.is_empty() and not scope.is_hidden(name) {
      fitting_value_conforms(value, found, schema[name], :path([name]), input, scope)
    } else {
      fitting_value_conforms(value, found, schema[name], :field(name, :path(path)), input, scope)
    }
  }
}

pub proof fn value_has_its_shape(path: [Text], input: Input, scope: Scope) {
  require agrees(input, scope), scope.shape_at(path) is not none
  claim scope.shape_at(path) is some(shape)
    and if input.value_at(path) is :null {
      not scope.is_certain(path)
    } else {
      conforms(input.value_at(path), shape)
    }

  if path.is_empty() {
    source_has_its_shape(input, scope)
  } else {
    if scope.is_guarded(path) { guarded_value_is_present(path, input, scope) }
    if path.size == 1 {
      named_value_has_its_shape(path[0], input, scope)
    } else {
      value_has_its_shape(path[..path.size - 1], input, scope)
    }
  }
}

proof fn source_has_its_shape(input: Input, scope: Scope) {
  require agrees(input, scope)
  claim input.source_value() is not :null and conforms(input.source_value(), scope.source_shape())

  if scope is :branch(_, _, outer) { source_has_its_shape(input, outer) }
  if scope is :item(_, _, _, outer) and input is :item(_, _, outer_input) {
    source_has_its_shape(outer_input, outer)
  }
}

proof fn named_value_has_its_shape(name: Str, input: Input, scope: Scope) {
  require agrees(input, scope)
  claim if scope.shape_named(name) is some(shape) { conforms(input.value_named(name), shape) }

  if scope is :branch(_, _, outer) { named_value_has_its_shape(name, input, outer) }
  if scope is :item(_, _, _, outer) and input is :item(_, _, outer_input) {
    named_value_has_its_shape(name, outer_input, outer)
  }
}

proof fn guarded_value_is_present(path: [Text], input: Input, scope: Scope) {
  require agrees(input, scope), not path.is_empty(), scope.is_guarded(path)
  claim input.value_at(path) is not :null

  if scope is :branch(condition, outcome, outer) {
    if outer.is_guarded(path) {
      guarded_value_is_present(path, input, outer)
    } else {
      implied_value_is_present(path, input, condition, outcome)
    }
  }

  if scope is :item(_, _, list, outer) and input is :item(_, _, outer_input) {
    if outer.is_guarded(path) {
      guarded_value_is_present(path, outer_input, outer)
    } else {
      holder_is_present(path, list, outer_input)
    }

    item_hides_only_its_name(path, input)
  }
}

proof fn item_hides_only_its_name(path: [Text], input: Input) {
  require not path.is_empty()
  claim if input is :item(name, _, outer) and path[0] != name {
    identical(input.value_at(path), outer.value_at(path))
  }

  if path.size > 1 { item_hides_only_its_name(path[..path.size - 1], input) }
}

proof fn implied_value_is_present(path: [Text], input: Input, condition: Condition, outcome: Bool) {
  require not path.is_empty()
  claim if allows(input, condition, outcome) and implies_present(condition, outcome, path) {
    input.value_at(path) is not :null
  }

  match condition {
    :present(tested) | :equals(tested, _) => if path.is_prefix_of(tested) {
      holder_is_present(path, tested, input)
    }
    :negated(inner) => implied_value_is_present(path, input, inner, not outcome)
    :all_of(parts) | :any_of(parts) => {
      prove every part in parts {
        if allows(input, part, outcome) and implies_present(part, outcome, path) {
          input.value_at(path) is not :null
        }
      } by {
        implied_value_is_present(path, input, part, outcome)
      }
    }
  }
}

proof fn holder_is_present(holder: [Text], path: [Text], input: Input) {
  require not holder.is_empty(), holder.is_prefix_of(path)
  claim if input.value_at(path) is not :null { input.value_at(holder) is not :null }

  if holder.size < path.size { holder_is_present(holder, path[..path.size - 1], input) }
}

proof fn unhidden_name_is_the_sources(name: Str, input: Input, scope: Scope) {
  require agrees(input, scope), not scope.is_hidden(name)
  claim identical(input.value_named(name), field_of(input.source_value(), name))

  if scope is :branch(_, _, outer) { unhidden_name_is_the_sources(name, input, outer) }
  if scope is :item(_, _, _, outer) and input is :item(_, _, outer_input) {
    unhidden_name_is_the_sources(name, outer_input, outer)
  }
}

// Whether this is the value that the origin's path leads to, if it has one.
spec fn comes_from(value: Tree, origin: Origin, input: Input, scope: Scope) -> Bool {
  not origin.has_path(scope) or identical(value, input.value_at(origin.names()))
}

proof fn field_comes_from(value: Tree, name: Str, holder: Origin, input: Input, scope: Scope) {
  require agrees(input, scope), comes_from(value, holder, input, scope)
  claim comes_from(field_of(value, name), :field(name, holder), input, scope)
  claim if Origin.field(name, holder).is_guarded(scope) { field_of(value, name) is not :null }

  origin = Origin.field(name, holder)
  if not scope.is_hidden(name) { unhidden_name_is_the_sources(name, input, scope) }
  if origin.is_guarded(scope) { guarded_value_is_present(origin.names(), input, scope) }
}

proof fn fitting_value_conforms(
  value: Tree,
  found: Shape,
  wanted: Shape,
  origin: Origin,
  input: Input,
  scope: Scope,
) {
  require agrees(input, scope), comes_from(value, origin, input, scope)
  require conforms(value, found), typing.fits(found.kind, wanted.kind, origin, scope)
  require value is not :null or wanted.is_optional
  claim conforms(value, wanted)

  if value is :list(items)
      and found.kind is :list(found_item)
      and wanted.kind is :list(wanted_item) {
    prove every item in items { conforms(item, wanted_item) } by {
      fitting_value_conforms(item, found_item, wanted_item, :item(origin), input, scope)
    }
  }

  if value is :object(_)
      and found.kind is :record(schema)
      and wanted.kind is :record(wanted_schema) {
    prove every name, shape in schema {
      wanted_schema.get(name) is some(place) and conforms(field_of(value, name), place)
    } by {
      field_comes_from(value, name, origin, input, scope)
      fitting_value_conforms(
        field_of(value, name),
        shape,
        wanted_schema[name],
        :field(name, origin),
        input,
        scope,
      )
    }
  }
}
