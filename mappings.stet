// Checked record mappings: declare how one record shape becomes another, check that beforehand, and
// then convert documents.

pub module

import ./src/shapes

pub type Schema = shapes.Schema
pub type Shape = shapes.Shape
pub type Kind = shapes.Kind
pub type Mismatch = shapes.Mismatch
pub type Fault = shapes.Fault
