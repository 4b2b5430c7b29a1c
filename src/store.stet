// Keeps a catalog in a folder, as one file that each change replaces whole.
//
// The file is a header line, a CRC-32C of the rest, and the catalog. A reader sees the old file or
// the new one, and writers take turns.
import bytes
import crc
import io
import ./catalog { Catalog }

const header = "agree catalog 1\n"

pub table StoreError | message: Str {
  missing            | "there's no catalog here yet"
  damaged            | "the catalog is damaged, or is from a newer version"
}

// Nothing is reported from a catalog whose mappings don't all pass their check.
pub fn load(folder: Path) -> Catalog {
  claim if succeeds { result.is_true() }

  contents = io.read("{folder}/catalog") catch io.Error { reason: :missing, .. } {
    fail StoreError.missing
  }

  decode(contents)
}

// Applies a change, and returns its result once it's durable. If it fails, nothing is saved.
pub fn update<T: Owned, E>(
  folder: Path,
  may_create: Bool,
  change: fn(edit Catalog) -> T fails E,
) -> T {
  claim before save(_, saved) { saved.is_true() }

  if may_create { io.make_folders(folder) }
  _lock = io.lock("{folder}/") catch io.Error { reason: :missing, .. } { fail StoreError.missing }
  var catalog = if may_create and not io.exists("{folder}/catalog") {
    Catalog()
  } else {
    load(folder)
  }

  outcome = change(edit catalog)
  if not catalog.check() {
    panic("a mapping in the catalog is wrong, so it wasn't saved")
  }

  save(folder, catalog)
  outcome
}

fn save(folder: Path, catalog: Catalog) { io.save("{folder}/catalog", encode(catalog)) }

fn encode(catalog: Catalog) -> List<u8> {
  body = bytes.encode(catalog)
  concat([header, crc.crc32c(0, body).be_bytes(), body])
}

fn decode(contents: [u8]) -> Catalog {
  claim if succeeds { result.is_true() }

  rest = contents.strip_prefix(header) else fail StoreError.damaged
  checksum = rest.be32(0) else fail StoreError.damaged
  if crc.crc32c(0, rest[4..]) != checksum { fail StoreError.damaged }
  catalog = bytes.try_decode<Catalog>(rest[4..]) else fail StoreError.damaged
  if not catalog.check() { fail StoreError.damaged }
  catalog
}
