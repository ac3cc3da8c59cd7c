// With every ending turned into LF, the prelude can say what the lines are.
fn plain_lines(text: Str) -> List<List<u8>> {
  text.replace("\r\n", "\n").replace("\r", "\n").lines().map(line => copy line.bytes)
}

test "every short input has the same lines, whatever the size of its chunks" {
  for size in 0..=6 {
    for digits in 0..3.pow(size) {
      text = List.filled_by(size, place => ["a", "\r", "\n"][digits / 3.pow(place) % 3]).join("")
      for chunk_size in 1..=6 {
        var chunks = text.bytes.chunks(chunk_size).map(chunk => copy chunk).reversed()
        var found = List<List<u8>>()
        each_line(() => chunks.pop(), line => found.push(copy line))
        expect found == plain_lines(text)
      }
    }
  }
}
