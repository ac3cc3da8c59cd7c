// Cuts input into lines. LF, CRLF and CR alone each end one, though io's readers don't take CR.
const ending_bytes = ascii_set("\r\n")

// Passes on each line without its ending, as soon as that arrives.
pub fn each_line<E>(next_chunk: fn() -> List<u8>? fails E, handle: fn([u8]) fails E) {
  var line = List<u8>(), is_after_cr = false
  while next_chunk() is some(chunk) {
    var rest = chunk[..]
    while rest.find_in(ending_bytes) is some(at) {
      line.extend(rest[..at])
      completes_crlf = is_after_cr and line.is_empty() and rest[at] == '\n'
      if not completes_crlf { handle(line) }
      line.clear()
      is_after_cr = rest[at] == '\r'
      rest = rest[at + 1..]
    }

    line.extend(rest)
  }

  if not line.is_empty() { handle(line) }
}
