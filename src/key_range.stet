// The keys from `start` up to but not including `end`, in byte order. The default has every key.
pub data KeyRange { start: Text = "", end: Text? = none }
  where (if end is some(limit) { start <= limit } else { true })

pub fn KeyRange.only(key: Str) -> KeyRange { KeyRange { start: key, end: "{key}\u{0}" } }

pub fn KeyRange.has(self, key: Str) -> Bool { @start <= key and not @ends_by(key) }

// True if this key, and so every later one, is past the range.
pub fn KeyRange.ends_by(self, key: Str) -> Bool { @end is some(limit) and limit <= key }
