// The secrets in followers' links.
import codec
import sha256

pub fn generate() -> Text { codec.hex(Random.bytes(16)) }

// Rows are found by this, so that the time a search takes says nothing about their codes.
pub fn hash(code: Str) -> Text { codec.hex(sha256.sha256(code)) }
