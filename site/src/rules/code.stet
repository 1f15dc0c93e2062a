// An own job as one word of text, which is what a link holds and what the browser keeps.
import bytes
import codec
import crc
import ./own_job { JobSheet, OwnJob }

// A checksum follows the job, so that a damaged code isn't taken for another job.
pub fn code_of(own: OwnJob) -> Text {
  body = codec.base64_url(bytes.encode<JobSheet>(own))
  var checksum = List<u8>()
  checksum.put_be32(crc.crc32(0, body))
  "{body}.{codec.hex(checksum)}"
}

pub fn read_code(code: Str) -> OwnJob? {
  // A job has only one code, so two jobs match just if their codes do.
  claim if result is some(own) { code_of(own) == code }

  (body, _) = code.cut('.')
  encoded = try codec.from_base64_exact(body, codec.base64_url_safe)
  own = try OwnJob.of(try bytes.try_decode<JobSheet>(encoded))
  if code_of(own) == code { own } else { none }
}

pub proof fn reads_back(own: OwnJob) { claim read_code(code_of(own)) == own }

pub proof fn is_refused_if_cut_short(own: OwnJob, part: Str) {
  require code_of(own).starts_with(part) and part != code_of(own)
  claim read_code(part) is none
}
