// How far a run has got. A resume keeps just what the last checkpoint covers, so the rows, the
// report and the counts always go back to the same moment.
import bytes { Bytes }
import crc
import ./checksum { Checksum }
import ./figure { Tolerance }
import ./panel { OffenseLimit }
import ./processes { CommandLine }
import ./report { Ending, Tally }

pub data Plan {
  commands: [CommandLine; 3],
  tolerance: Tolerance,
  timeout: Duration,
  max_offenses: OffenseLimit,
}

pub type Stage =
  | running
  | closing(Ending)  // No more will be decided, and the summary is about to be written.
  | closed(Ending)   // The report ends with that summary.

pub data Checkpoint {
  plan: Plan,
  stage: Stage = :running,
  decided: Size = 0,
  tally: Tally = Tally.new(),
  offenses: [Size; 3] = [0; 3],
  // The part of each file that's kept. The journal's has only the decided cases.
  journal: Checksum = Checksum.new(),
  results: Checksum = Checksum.new(),
  report: Checksum = Checksum.new(),
}

pub Checkpoint is Bytes { is_saved = true }

pub fn Checkpoint.encode(self) -> List<u8> {
  body = bytes.encode(self)
  concat([crc.crc32(0, body).be_bytes(), body])
}

// Returns none if the bytes have been changed since `encode` made them.
pub fn Checkpoint.decode(saved: [u8]) -> Checkpoint? {
  expected = try saved.be32(0)
  body = saved[4..]
  if crc.crc32(0, body) == expected { bytes.try_decode<Checkpoint>(body) } else { none }
}
