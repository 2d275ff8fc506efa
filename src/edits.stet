// The changes that are made to one record at a time, and their inverses.
import json
import ./records { Record, Value }

pub type Edit =
  | rename(field: Text, to: Text)
  | split(Split)
  | add(field: Text, value: Value)      // a new field, which no record may have yet
  | default(field: Text, value: Value)  // for the records that lack an optional field
  | drop(field: Text)

// Cuts a string at its first separator. Without one, it all goes to `first`, and so does a null.
pub data Split { field: Text, separator: Text, first: Text, rest: Text } where first != rest

// A way in which a record doesn't have the layout that a change expects.
pub type Misfit =
  | taken(field: Text)
  | not_text(field: Text)
  | no_key(field: Text)
  | repeated_key(field: Text)

pub fn Misfit.message(self) -> Text {
  match self {
    :taken(field) => "the record already has the field {json.quote(field)}"
    :not_text(field) => "the field {json.quote(field)} isn't null or a string of whole characters"
    :no_key(field) => "the key {json.quote(field)} is missing or null"
    :repeated_key(field) => "an earlier record has the same {json.quote(field)}"
  }
}

// What can be told about undoing a change before any record has been seen, from best to worst.
pub table Outlook | description: Str {
  reversible      | "reversible"
  depends         | "reversible if the records allow"
  discards        | "discards information"
}

pub fn Edit.outlook(self) -> Outlook {
  claim if self is :rename(_, _) | :split(_) | :add(_, _) { result == :reversible }

  match self {
    :rename(_, _) | :split(_) | :add(_, _) => :reversible
    :default(_, _) => :depends
    :drop(_) => :discards
  }
}

pub spec fn Edit.names(self, name: Text) -> Bool {
  match self {
    :rename(field, to) => name == field or name == to
    :split(split) => name == split.field or name == split.first or name == split.rest
    :add(field, _) | :default(field, _) | :drop(field) => name == field
  }
}

pub fn Edit.apply(self, edit record: Record) {
  // The fields that an edit doesn't name are left alone.
  claim every name: Text { @names(name) or record.get(name) == (old record).get(name) }

  // A rename never overwrites a value.
  claim if self is :rename(_, to) and (old record).has(to) { fails and record == old record }

  // A default fills the field where it's missing, and never replaces a value.
  claim if self is :default(field, value) {
    succeeds and record.get(field) == ((old record).get(field) else value)
  }

  match self {
    :rename(field, to) => rename(edit record, field, to)
    :split(split) => split.apply(edit record)
    :add(field, value) => {
      if record.has(field) { fail Misfit.taken(field) }
      record[field] = value
    }
    :default(field, value) => if not record.has(field) { record[field] = value }
    :drop(field) => remove(edit record, field)
  }
}

// How an undo recognizes a default that was filled in. A step has to be undone in the way that it
// was tried, and the first release went by spelling, so that 1.0 wasn't the default 1.
pub type Matching = by_value | by_spelling

fn Matching.matches(self, found: Value, default: Value) -> Bool {
  found == default or (self == :by_value and found.canonical() == default.canonical())
}

// Returns the value that a record has before the edit, where an undo can't work that out.
pub fn Edit.former(self, record: Record) -> Value? {
  match self {
    :default(field, _) | :drop(field) => record.get(field)
    :rename(_, _) | :split(_) | :add(_, _) => none
  }
}

// Puts a record in the layout from before the edit. That may lose something, which the caller finds
// out by applying the edit again. Only a merge knows the `former` value.
pub fn Edit.undo(self, edit record: Record, matching: Matching = :by_value, former: Value? = none) {
  claim every name: Text { @names(name) or record.get(name) == (old record).get(name) }

  // A dropped value comes back, but never over a newer one.
  claim if self is :drop(field) {
    succeeds and record.get(field) == ((old record).get(field) else former)
  }

  // A field that a default didn't fill in stays.
  claim if self is :default(_, _) and former is not none { succeeds and record == old record }

  match self {
    :rename(field, to) => rename(edit record, to, field)
    :split(split) => split.undo(edit record)
    :add(field, _) => remove(edit record, field)
    :default(field, value) => if former is none
        and record.get(field) is some(found)
        and matching.matches(found, value) {
      remove(edit record, field)
    }
    :drop(field) => if former is some(value) and not record.has(field) { record[field] = value }
  }
}

// An edit that's called reversible can be undone on every record that it accepts.
pub fn is_undone_if_reversible(change: Edit, record: Record) -> Bool {
  claim result

  var changed = copy record
  change.apply(edit changed) catch _ { return true }
  change.undo(edit changed) catch _ { return change.outlook() != :reversible }
  change.outlook() != :reversible or changed == record
}

// With its former value, so can every edit.
pub fn is_undone_with_former(change: Edit, record: Record, matching: Matching) -> Bool {
  claim result

  var changed = copy record
  change.apply(edit changed) catch _ { return true }
  change.undo(edit changed, matching, change.former(record)) catch _ { return false }
  changed == record
}

pub fn remove(edit record: Record, field: Str) { record.retain((name, _) => name != field) }

// Puts a field in the position of another, which is removed.
fn substitute(edit record: Record, field: Str, name: Str, take value: Value) {
  record[name] = value
  if name != field { record.swap_remove(field) }
}

fn rename(edit record: Record, field: Str, to: Str) {
  // It refuses to overwrite a value, and otherwise carries the value over.
  claim fails == (old record).has(to)
  claim if succeeds {
    record.get(to) == (old record).get(field) and not record.has(field)
  }

  if record.has(to) { fail Misfit.taken(to) }
  value = record.get(field) else return
  substitute(edit record, field, to, copy value)
}

fn Split.apply(self, edit record: Record) {
  if @first != @field and record.has(@first) { fail Misfit.taken(@first) }
  if @rest != @field and record.has(@rest) { fail Misfit.taken(@rest) }
  value = copy record.get(@field) else return
  if value.is_null() { return substitute(edit record, @field, @first, value) }
  :text(text) = value else fail Misfit.not_text(@field)

  (first, rest) = text.cut_text(@separator)
  substitute(edit record, @field, @first, :text(first))
  if rest is some(part) { record[@rest] = :text(part) }
}

fn Split.undo(self, edit record: Record) {
  if @field != @first and @field != @rest and record.has(@field) { fail Misfit.taken(@field) }
  joined: Value = match (text_at(record, @first), text_at(record, @rest)) {
    (some(first), some(rest)) => :text(first + @separator + rest)
    (some(only), none) | (none, some(only)) => :text(only)
    (none, none) => copy record.get(@first) else record.get(@rest) else return
  }

  remove(edit record, @rest)
  substitute(edit record, @first, @field, joined)
}

// Returns none for a field that's missing or null.
fn text_at(record: Record, field: Str) -> Text? {
  value = try record.get(field)
  if value.is_null() { return none }
  :text(text) = value else fail Misfit.not_text(field)
  text
}
