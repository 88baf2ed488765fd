// Short forms of a run, for comparing it with one that an earlier version made.
import crc
import tempering { Report }

pub fn checksum(samples: [F64]) -> u32 {
  var bits = List<u8>()
  for x in samples { bits.put_le64(x.bits()) }
  crc.crc32(0, bits)
}

// What was accepted and tried, of each chain's moves and then of each pair's swaps.
pub fn counts(report: Report) -> List<(Int, Int)> {
  all = report.chains.flat_map(chain => chain.moves.values()) + report.swaps
  all.map(count => (Int(count.accepted), Int(count.tried)))
}
