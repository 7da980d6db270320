// A file is known by what it holds, so two paths with the same bytes are one file to copy, and a
// new edition at an old path is another.
import codec
import io
import json { Json }
import sha256

const hex_digits = ascii_set("0123456789abcdef")

pub type Digest = Text where it.size == 64 and it.skip(0, hex_digits) == 64, "must be a SHA-256"

pub data Content { sha256: Digest, size: Size }
pub Content is Json

// Reads the whole file.
pub fn of(file: io.File) -> Content {
  var hash = sha256.Sha256.new()
  file.read_with(chunk => hash.add(chunk))
  Content { sha256: codec.hex(hash.digest()), size: hash.size() }
}
