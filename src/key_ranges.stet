// Ranges of keys.

// The keys from `from` up to, but not including, `to`.
pub data KeyRange { from: List<u8> = [], to: List<u8>? = none }

pub fn KeyRange.ends_by(self, key: [u8]) -> Bool { @to is some(to) and to <= key }

pub fn KeyRange.has(self, key: [u8]) -> Bool { @from <= key and not @ends_by(key) }
