// What students and buses are called. Each is one word, so that it can be typed in a command, and
// is short enough for any event to fit in a datagram.

pub const max_student_size = 64
pub const max_bus_size = 32

pub type Student = Text
  where is_word(it) and it.size <= max_student_size, "must be one word of at most 64 bytes"

pub type Bus = Text
  where is_word(it) and it.size <= max_bus_size, "must be one word of at most 32 bytes"

fn is_word(text: Str) -> Bool { not text.is_empty() and text.bytes.all(byte => byte > ' ') }
