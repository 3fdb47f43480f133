// The evidence that an old system left behind.

import json
import printf { replace_control_chars }

// `absent` stands for a null, or for a field of a record that doesn't exist. Numbers are wider than
// those that evidence may state, so that no sum of entries overflows.
pub type Value = absent | number(i128) | text(Text)

// Puts `absent` first, then numbers, and then texts.
pub fn Value.sort_key(self) -> (Int, i128, Str) {
  match self {
    :absent => (0, 0, "")
    :number(number) => (1, number, "")
    :text(text) => (2, 0, text)
  }
}

pub Value is Shown {
  fn text(self) -> Text {
    match self {
      :absent => "absent"
      :number(number) => "{number}"
      :text(text) => json.quote(text)
    }
  }
}

// One field of one record. Each has a history of its own, and only rows link them.
pub data Field { record: Text, name: Text }

pub Field is Ordered

pub Field is Shown {
  fn text(self) -> Text { replace_control_chars("{@record}.{@name}") }
}

// `held` comes from a backup or today's records, and is the value after every change that's stamped
// at or before its time. The others are entries of the audit trail, which give the old and new
// values, only the new value, or only an amount that was added to a number.
pub type Fact = held(Value) | changed(Value, Value) | set(Value) | added(Int)

pub Fact is Shown {
  fn text(self) -> Text {
    match self {
      :held(value) => "held {value}"
      :changed(before, after) => "changed from {before} to {after}"
      :set(value) => "was set to {value}"
      :added(amount) => "had {amount} added"
    }
  }
}

// The value that the field had just before, if the fact states it.
pub fn Fact.old_value(self) -> Value? {
  match self {
    :held(value) | :changed(value, _) => value
    :set(_) | :added(_) => none
  }
}

// The value that the field had just after, if the fact states it.
pub fn Fact.new_value(self) -> Value? {
  match self {
    :held(value) | :changed(_, value) | :set(value) => value
    :added(_) => none
  }
}

// How far a counter moved, if the fact tells.
pub fn Fact.amount(self) -> i128? {
  match self {
    :added(amount) => amount
    :changed(:number(before), :number(after)) => after - before
    :held(_) | :changed(_, _) | :set(_) => none
  }
}

// How a fragment was given: by itself, or in an audit row, which may have a sequence number.
pub type Source = single | row | numbered_row(Int)

pub fn row_source(sequence: Int?) -> Source {
  if sequence is some(number) { :numbered_row(number) } else { :row }
}

// One piece of evidence. The id is yours, such as a row number or the name of a backup.
pub data Fragment { id: Text, at: Moment, fact: Fact, source: Source = :single }

pub fn Fragment.sequence(self) -> Int? {
  if @source is :numbered_row(number) { number } else { none }
}

pub Fragment is Shown {
  fn text(self) -> Text {
    text = "{replace_control_chars(@id)}: {@fact} at {@at}"
    if @sequence() is some(number) { "{text}, number {number}" } else { text }
  }
}

// A stretch of time, which includes both of its ends.
pub data Stretch { from: Moment, to: Moment }

pub Stretch is Shown {
  fn text(self) -> Text { "{@from} to {@to}" }
}
