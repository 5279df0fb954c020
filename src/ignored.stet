// Finds the signals that this program was started ignoring.
import codec
import io
import unix { SignalKind }

// Stet has already reset SIGCHLD when main begins, so that one is never listed.
pub fn signals() -> List<SignalKind> {
  parse(io.read("/proc/{Process.pid()}/status")) else fail io.error("/proc/self/status", :invalid)
}

// A process can put any bytes in its name, but the kernel escapes a newline.
fn parse(status: [u8]) -> List<SignalKind>? {
  digits = try status.split('\n').filter_map(line => line.strip_prefix("SigIgn:\t")).first()
  bits = try (try codec.from_hex(digits)).be64(0)
  SignalKind.all.filter(kind => (bits >> (kind.number - 1)) & 1 == 1)
}

expect parse("Name:\tSigIgn:\tff\nSigBlk:\t00ff\nSigIgn:\t8000000001001002\n")
  == [:int, :pipe, :xfsz, :rt30]

expect parse("SigIgn:\t0000000000000000\n") == []
expect parse("Name:\ta\n") is none
