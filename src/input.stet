// What a command reads. It's opened once, so the file that's asked about is the one that's read.
import io
import ./origin { Origin }

pub type Input =
  | stream  // Standard input that can only be read in order.
  | file(io.File)

// Without a path, this is standard input.
pub fn Input.open(path: Path?) -> Input {
  :file(if path is some(named) { io.open(named) } else { io.open_stdin() else return :stream })
}

// Call this only once.
pub fn Input.reader(self) -> io.Reader {
  match self {
    :stream => io.stdin()
    :file(file) => file.reader()
  }
}

pub fn Input.origin(self) -> Origin {
  match self {
    :stream => :stdin
    :file(file) => :file(file)
  }
}
