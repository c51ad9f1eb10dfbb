// Records are runs of bytes that end with a delimiter. Once the input has ended, its last record
// may lack one.

// An amount of the stream.
pub data Tally { bytes: Int = 0, records: Int = 0 }

pub spec fn delimiters_in(bytes: [u8], delimiter: u8) -> Int {
  bytes.count(byte => byte == delimiter)
}

// Whether a record can start at this offset.
pub spec fn is_boundary(stream: [u8], at: Int, delimiter: u8) -> Bool {
  at == 0 or (0 < at <= stream.size and stream[at - 1] == delimiter)
}

// All that has come in so far, with what it takes to tell its records apart.
pub spec data Stream { bytes: [u8], delimiter: u8, has_ended: Bool }

pub spec fn Stream.is_boundary(self, at: Int) -> Bool { is_boundary(@bytes, at, @delimiter) }

// Whether the byte at this offset is the last of a record.
pub spec fn Stream.ends_record(self, at: Int) -> Bool {
  0 <= at < @bytes.size and (@bytes[at] == @delimiter or (@has_ended and at == @bytes.size - 1))
}

// Whether it has ended with a record that has no delimiter.
pub spec fn Stream.has_bare_record(self) -> Bool { @has_ended and not @is_boundary(@bytes.size) }

pub fn count_delimiters(bytes: [u8], delimiter: u8) -> Size {
  claim result == delimiters_in(bytes, delimiter)

  bytes.count(byte => byte == delimiter)
}
