// One survey, and how it's built up as it is loaded.
import time
import server/store

pub type Name = Text where is_name(it)

fn is_name(text: Str) -> Bool {
  1 <= text.size <= 64 and text.bytes.all(c => c is 'a'..='z' | '0'..='9' | '.' | '-' | '_')
}

// The IHO's zones of confidence. A better survey has a higher rank.
pub table Quality | label: Str | rank: Int {
  a1              | "A1"       | 4
  a2              | "A2"       | 3
  b               | "B"        | 2
  c               | "C"        | 1
  d               | "D"        | 0
}

pub data Header { name: Name, date: time.Date, quality: Quality }

pub type Survey { pub readonly header: Header }

pub Survey is store.Row

pub fn Survey.new(header: Header) -> Survey { Survey { header } }
