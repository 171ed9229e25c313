// The form of every file in a vault: a line of JSON, and then a line with its SHA-256.
import codec
import json { Json }
import sha256

pub data Damaged { path: Text, problem: Text }

pub fn digest(bytes: [u8]) -> Text { codec.hex(sha256.sha256(bytes)) }

pub fn encode<T: Json>(value: T) -> Text {
  body = json.encode(value)
  "{body}\n{digest(body)}\n"
}

// Returns the last line of a file, which stands for all of it once `decode` has accepted it.
pub fn checksum(contents: [u8]) -> Text { contents.last_items(65).trim_end().utf8_lossy() }

// `path` is only for the failure.
pub fn decode<T: Json + Owned>(path: Str, contents: [u8]) -> T fails Damaged {
  (body, rest) = contents.cut('\n')
  if rest != "{digest(body)}\n".bytes { fail Damaged { path, problem: "its checksum is wrong" } }
  json.decode_saved<T>(body) catch e { fail Damaged { path, problem: "{e}" } }
}
