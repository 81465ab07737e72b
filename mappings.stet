// Checked record mappings: declare how one record shape becomes another, check that beforehand, and
// then convert documents.

pub module

import json { Tree }
import ./src/checker
import ./src/converter
import ./src/mismatches
import ./src/places
import ./src/problems
import ./src/reading/format
import ./src/reading/parser
import ./src/reading/parts
import ./src/resolver
import ./src/scopes
import ./src/shapes
import ./src/specs/copy_choice
import ./src/specs/meaning
import ./src/specs/typing
import ./src/specs/validity
import ./src/syntax
import ./src/unknown_fields
import ./src/unused_fields

// What a schema is made of.
pub type Schema = shapes.Schema
pub type Shape = shapes.Shape
pub type Kind = shapes.Kind

// What a mapping is made of.
pub type Rule = syntax.Rule
pub type FieldCopy = syntax.FieldCopy
pub type Expression = syntax.Expression
pub type Condition = syntax.Condition
pub type Table = syntax.Table
pub type PerItem = syntax.PerItem
pub type Count = syntax.Count
pub type FieldPath = syntax.FieldPath

// What can be wrong with their JSON, with a mapping, and with a document.
pub type Malformed = parts.Malformed
pub type Problem = problems.Problem
pub type Reason = problems.Reason
pub type Built = problems.Built
pub type Outline = shapes.Outline
pub type Mismatch = mismatches.Mismatch
pub type Fault = mismatches.Fault

// Reads a schema from JSON, such as {"id": "integer", "note": "text?"}.
pub fn read_schema(source: [u8]) -> Schema fails Malformed { format.read_schema(source) }

// Reads rules from JSON, such as [{"to": "name", "from": "buyer.name"}].
pub fn read_rules(source: [u8]) -> List<Rule> fails Malformed { format.read_rules(source) }

// Rules that have passed the check, with their schemas. Only `check` makes one.
pub type Mapping { source: Shape, target: Schema, rules: List<Rule> }
  claim not @source.is_optional and typing.builds(@rules, @target, :source(@source))

// What's wrong with a mapping. Mending one problem may uncover others inside the same value.
pub data Refused { problems: List<Problem> }

Refused is Shown {
  fn text(self) -> Text { @problems.map(problem => "{problem}").join("\n") }
}

// Checks that the rules turn every valid source into a valid target.
pub fn check(take source: Schema, take target: Schema, take rules: List<Rule>) -> Mapping
    fails Refused {
  spec scope = scopes.Scope.source(Shape { kind: :record(old source) })

  claim succeeds
    == typing.builds(copy_choice.resolved(old rules, old target, scope), old target, scope)
  claim if succeeds {
    result.maps(old source, old target) and result.has_rules(old rules)
  }

  claim never panics except ["deep recursion"]
  claim terminates

  source_shape = shapes.required(:record(source))
  resolved = resolver.resolve(rules, target, :source(source_shape))
  found = checker.check_record(resolved, target, :source(source_shape), "")
  if not found.is_empty() { fail Refused { problems: found } }

  Mapping { source: source_shape, target, rules: resolved }
}

// Converts a document, or fails if it doesn't match the source's schema. It has no limit on its
// work, so README.md shows how to bound it for a sender that you don't trust.
pub fn Mapping.convert(self, document: Tree) -> Tree fails Mismatch {
  // Every valid source is converted, and no other is.
  claim succeeds == validity.conforms(document, @source)

  // The result has every required field, no unknown one, and the right type in each, at any depth.
  claim if succeeds { validity.is_record_of(result, @target) }

  // It has just the fields that the rules write, in their order, with the values that they give.
  claim if succeeds {
    meaning.value_of(result) == :record(meaning.written(@rules, :source(document)))
  }

  // A value that's simply moved or copied is never lost or changed.
  claim if succeeds {
    every rule in @rules { meaning.arrives_intact(rule, :source(document), result) }
  }

  claim never panics except ["deep recursion"]
  claim terminates

  if mismatches.find_mismatch(document, @source) is some(mismatch) { fail mismatch }

  converter.build_record(
    @rules,
    :source(document),
    proof_only(@target),
    proof_only(:source(@source)),
  )
}

// Converts JSON text to JSON text. A repeated name is a Mismatch, which gives its place.
pub fn Mapping.convert_json(self, document: [u8]) -> Text fails json.Error | Mismatch {
  @convert(parser.parse_document(document)).json()
}

// The same, but it drops the fields that the source's schema doesn't list. It's for a sender that
// has more fields than you care to describe, or that may add some. What `convert_json` can't read
// is refused here too, even inside a field that's dropped.
pub fn Mapping.convert_json_ignoring_unknown(self, document: [u8]) -> Text
    fails json.Error | Mismatch {
  known = @without_unknown_fields(parser.parse_document(document))
  @convert(known).json()
}

// Drops the fields that the source's schema doesn't list, which `convert` would refuse. If you have
// JSON text, call `convert_json_ignoring_unknown`, since `json.parse` may change a text.
pub fn Mapping.without_unknown_fields(self, document: Tree) -> Tree {
  // Every unknown field goes, and nothing else is dropped, added or changed.
  claim validity.is_known_part(result, document, @source.kind)

  claim never panics except ["deep recursion"]
  claim terminates

  unknown_fields.known_part(document, @source.kind)
}

// Lists the source's fields that no rule reads or tests, as in `lines[].color`. If a whole record
// or list is unused, it's listed in place of what it holds.
pub fn Mapping.unused_fields(self) -> List<Text> {
  // The claims on `unused_routes` say which places these are, and that none can change a result.
  claim result
    == unused_fields.unused_routes(@source.kind, @rules).map(route => places.route_text(route))

  claim never panics except ["deep recursion"]
  claim terminates

  unused_fields.unused_routes(@source.kind, @rules).map(route => places.route_text(route))
}

// Whether this mapping was checked against these schemas.
pub spec fn Mapping.maps(self, source: Schema, target: Schema) -> Bool {
  @source.kind is :record(schema) and identical(schema, source) and identical(@target, target)
}

// Whether these are the rules that this mapping converts by, with each copy taking the fields that
// the two schemas give it.
pub spec fn Mapping.has_rules(self, rules: List<Rule>) -> Bool {
  identical(@rules, copy_choice.resolved(rules, @target, :source(@source)))
}
