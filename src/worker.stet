// Connects the desk to standard input and output.
import io
import streams
import system
import ./desk { Desk }

pub fn run() {
  var desk = Desk.new()
  read_input(lines => {
    for line in lines { desk.receive_line(line) }
    io.write_stdout(desk.take_report())
  })
}

// Passes on all the whole lines that have arrived, without waiting for more.
fn read_input(handle: fn(take List<List<u8>>) fails io.Error) {
  var reader = streams.LineReader.new(system.no_limit), has_ended = false
  while not has_ended {
    chunk = io.read_stdin_chunk()
    has_ended = chunk is none

    var unread: List<u8> = chunk else [], lines = List<List<u8>>()
    while (reader.next_from_buffer(edit unread, has_ended) catch _ {
      panic("lines have no limit")
    }) {
      lines.push(reader.line())
    }

    handle(lines)
  }
}
