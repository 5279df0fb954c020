// The form that a run is saved in: a line that says what it is, a checksum, and then the run.
import bytes
import crc
import io
import ./run { Run }

const first_line = "accountant run\n"

type OnlyTrying {}

// Begins a save and abandons it, which leaves an earlier file as it was.
pub fn check_can_save(path: Path) {
  io.save_with(path, _ => fail OnlyTrying {}) catch OnlyTrying(_) {}
}

// Command lines may hold secrets, so only its owner may read the file.
pub fn save(path: Path, run: Run) { io.save_private(path, encode(run)) }

// Returns none if the file is cut short, garbled or something else.
pub fn load(path: Path) -> Run? {
  // Something else may be huge, or endless, so it's refused before it has all been read.
  var input = io.reader(path)
  _ = input.fill(first_line.size)
  if not input.buffered().starts_with(first_line) { return none }
  decode(input.read_all())
}

fn encode(run: Run) -> List<u8> { sealed(bytes.encode(run)) }

fn sealed(body: [u8]) -> List<u8> { concat([first_line, crc.crc32(0, body).be_bytes(), body]) }

fn decode(contents: [u8]) -> Run? {
  rest = try contents.strip_prefix(first_line)
  checksum = try rest.be32(0)
  body = rest[4..]
  if crc.crc32(0, body) != checksum { return none }

  run = try bytes.try_decode<Run>(body)
  if run.books.is_well_formed() { run } else { none }
}

pub proof fn loads_as_saved(run: Run) {
  claim decode(encode(run)) == if run.books.is_well_formed() { some(run) } else { none }
}
