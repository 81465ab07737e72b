# Notes

## Open questions about the spec
- **Is a document with a field that its schema doesn't list valid?** The spec doesn't say. Here it's refused, since the field would be lost without ever being listed as unused. A caller that prefers to lose it calls `without_unknown_fields` first.
- **Is null the same as a missing field?** Here it is: both are *absent*. So a mapping can't tell them apart, and can't write a null field.

## Rules that must always hold
1. A mapping that passes the check converts every valid source, and the result has the target's shape.
2. A required target never depends on an optional source without a guard or a fallback.
3. No target field is written twice.
4. A source that doesn't match its schema is refused, and never half converted.
5. A value that's moved arrives as it was. No number is rounded.
6. A field that's listed as unused has no effect on any result.
