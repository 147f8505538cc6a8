// The small values that the protocol and the store share. Each one's range is part of its type, so
// it's checked once, where it comes in.

// The name of a sender, a log or a file.
pub type Name = Text where is_name(it)

fn is_name(text: Str) -> Bool {
  1 <= text.size <= 255 and text.bytes.all(c => c is '!'..='~')
}

// What a sender may call a file to tell it from others, such as its inode and birth time.
pub type FileId = Text where is_name(it) and it.size <= 64

// A position in a file, or a number of its bytes.
pub type Offset = Int where 0 <= it <= max_length

pub const max_length = 1 << 50

// A log's generations are numbered from 1, as the server learns of them.
pub type Number = Int where 1 <= it <= max_generations

pub const max_generations = 100_000

pub data GenerationId { log: Int, number: Number }
