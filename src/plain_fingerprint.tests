// The fingerprints of two drafts, each hashed whole.
import codec
import xxh
import ./fingerprint { Fingerprints }

pub fn of(first: [u8], second: [u8]) -> Fingerprints {
  Fingerprints { first: of_draft(first), second: of_draft(second) }
}

fn of_draft(draft: [u8]) -> Text { "{draft.size} {codec.hex(xxh.xxh64(draft).be_bytes())}" }
