// Checks that a report's body is what its author wrote. The body itself stays with the daemon.

part of courier

// Returns the checksum that goes wherever a report's body goes. Only its author makes one, since a
// carrier's would vouch for a body that had been damaged on the carrier's disk.
export fn body_checksum(id: ReportId, body: [u8]) -> u32 {
  // The id counts too, so that one report's body can't pass for another's.
  id_checksum = crc.crc32(crc.crc32(0, id.author.le_bytes()), u64(id.number).le_bytes())
  crc.crc32(id_checksum, body)
}

// Says whether a body is the one that the report's author wrote. Treat a parcel with any other as
// one that was lost, or its receipt would clear the good copies.
export fn is_whole_body(report: Report, body: [u8], checksum: u32) -> Bool {
  claim if result { body.size == report.size }

  body.size == report.size and checksum == body_checksum(report.id, body)
}
