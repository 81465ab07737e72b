// Checked record mappings: declare how one record shape becomes another, check that beforehand, and
// then convert documents.

pub module

import ./src/read
import ./src/rules
import ./src/shapes

pub type Schema = shapes.Schema
pub type Shape = shapes.Shape
pub type Kind = shapes.Kind
pub type Mismatch = shapes.Mismatch
pub type Fault = shapes.Fault
pub type Malformed = read.Malformed
pub type Rule = rules.Rule
pub type Expression = rules.Expression
pub type FieldPath = rules.FieldPath

// Reads a schema from JSON, such as {"id": "integer", "note": "text?"}.
pub fn read_schema(source: [u8]) -> Schema fails Malformed { read.read_schema(source) }

// Reads rules from JSON, such as [{"to": "name", "from": "buyer.name"}].
pub fn read_rules(source: [u8]) -> List<Rule> fails Malformed { read.read_rules(source) }
