// What the check can find wrong with a mapping.
import json { Tree }
import ./mismatches { Mismatch }
import ./places { entry_place, place_or_whole }
import ./quoting { quote, quote_value }
import ./shapes { Outline }

// `at` is the place in the target, as in `items[].sku`. It's empty for the target as a whole.
// The list that's joined to make `name` is at `name[join]`, and other operands are placed alike.
pub data Problem { at: Text, reason: Reason }

// A `source` is a path in the mapping, so it may start with an item's name.
pub type Reason =
  | unfilled
  | written_twice
  | unknown_target
  | unknown_source(source: Text)
  | unguarded(source: Text)
  | source_misfit(source: Text, found: Outline, wanted: Outline)
  | constant_misfit(Mismatch)
  | built_misfit(built: Built, wanted: Outline)
  | not_comparable(source: Text, found: Outline)
  | never_equal(source: Text, found: Outline, value: Tree)
  | not_a_key(source: Text, found: Outline)
  | entry_misfit(key: Text, mismatch: Mismatch)
  | keys_unlisted(source: Text, keys: List<Text>)
  | open_lookup(source: Text)
  | not_a_list(source: Text, found: Outline)
  | open_first
  | not_a_record(source: Text, found: Outline)
  | nothing_to_copy(source: Text)

// What an expression builds, whatever its parts are.
pub table Built | noun: Str {
  list          | "a list"
  record        | "a record"
  text          | "joined text"
  decimal       | "a decimal"
  count         | "a count"
  sum           | "a sum"
}

Problem is Shown {
  fn text(self) -> Text { "{place_or_whole(@at, :target)}: {@reason}" }
}

Reason is Shown {
  fn text(self) -> Text {
    match self {
      :unfilled => "is required, but isn't always written"
      :written_twice => "may be written twice"
      :unknown_target => "isn't in the target's schema"
      :unknown_source(source) => "{source} isn't in the source's schema"
      :unguarded(source) => "{source} may be absent, so it needs a guard or a fallback"
      :source_misfit(source, found, wanted) => "must be {wanted}, but {source} is {found}"
      :constant_misfit(Mismatch { at: "", fault: :absent }) => "is required, but is given no value"
      :constant_misfit(mismatch) => "{mismatch.inside("constant")}"
      :built_misfit(built, wanted) => "must be {wanted}, but is given {built.noun}"
      :not_comparable(source, found) => "{source} is {found}, so it can't be compared"
      :never_equal(source, found, value) =>
        "{source} is {found}, so it's never {quote_value(value)}"
      :not_a_key(source, found) => "{source} is {found}, so it can't be looked up"
      :entry_misfit(key, mismatch) => "{mismatch.inside(entry_place("table", key))}"
      :keys_unlisted(source, keys) => "the table needs a fallback, or an entry for {source} being {keys.map(key => quote(key)).join(", ")}"
      :open_lookup(source) => "the table can't list every value of {source}, so it needs a fallback"
      :not_a_list(source, found) => "{source} is {found}, so it has no items"
      :open_first => "the list may have no first item, so it needs a fallback"
      :not_a_record(source, found) => "{source} is {found}, so it has no fields to copy"
      :nothing_to_copy(source) => "the copy of {source} has no field to take"
    }
  }
}
