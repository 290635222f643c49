// safeview shows strangers' files without letting them control the terminal.
import io
import ./filter { Filter }

// For now, this filters standard input.
fn main() {
  var filter = Filter.new()
  while io.read_stdin_chunk() is some(chunk) {
    filter.push(chunk)
    io.write_stdout(filter.take_output().bytes)
  }

  filter.finish()
  io.write_stdout(filter.take_output().bytes)
}
