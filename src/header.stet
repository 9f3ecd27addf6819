// The header holds the commit record, which leads to everything else in the file. Replacing it is
// what commits a change.
//
// There are two copies, and one is synced before the other is touched, so a crash can tear only
// one. A commit writes both. If commits took turns between them, damage to the newer would bring
// back the commit before it, along with whatever had been deleted since.
import io
import xxh
import ./page { Damaged, header_pages, page_size }

const primary_at = 0
const backup_at = page_size

// A copy is the magic, the record's size as a u16, the record, zeros, the serial, and a checksum of
// all that.
const magic = "dossiers v1\n"
const record_at = magic.size + 2
const checksum_at = page_size - 8
const serial_at = checksum_at - 8
const max_record_size = serial_at - record_at

// The copy that was written last has a serial one past the other's. If they're equal, as in a new
// store or one from before there were serials, the primary counts as the later.
data Header { record: List<u8>, serial: u64 }

fn encode(record: [u8], serial: u64) -> List<u8> {
  require record.size <= max_record_size
  claim result.size == page_size
  claim decode(result) is some(read_back)
    and read_back.record == record
    and read_back.serial == serial

  var contents = List.filled(page_size, u8(0))
  contents[..magic.size].copy_from(magic)
  contents.store_le16(magic.size, u16(record.size))
  contents[record_at..record_at + record.size].copy_from(record)
  contents.store_le64(serial_at, serial)
  contents.store_le64(checksum_at, xxh.xxh64(contents[..checksum_at]))
  contents
}

// Returns none if the copy is torn or damaged.
fn decode(contents: [u8]) -> Header? {
  require contents.size == page_size

  if not contents.starts_with(magic) { return none }
  if contents.load_le64(checksum_at) != xxh.xxh64(contents[..checksum_at]) { return none }

  size = Int(contents.load_le16(magic.size))
  if size > max_record_size { return none }
  Header { record: contents[record_at..record_at + size], serial: contents.load_le64(serial_at) }
}

fn read_copy(file: io.File, at: Int) -> Header? { decode(try file.read_exact(at, page_size)) }

// Whether both copies have been read, and no copy was written after one that has this record.
spec fn is_latest(record: [u8]) -> Bool {
  (any read_copy(_, at) returned _ { at == primary_at })
    and (any read_copy(_, at) returned _ { at == backup_at })
    and any read_copy(_, _) returned some(latest) {
      latest.record == record and every read_copy(_, _) returned found {
        found is not some(other) or other.serial <= latest.serial
      }
    }
}

// Makes a file that has only its headers. It appears whole or not at all, and replaces nothing.
pub fn create_file(path: Path, record: [u8]) {
  claim never uses files except [io.save_new]

  io.save_new(path, encode(record, 0) + encode(record, 0))
}

// Returns the record of the last commit.
pub fn last_record(file: io.File) -> List<u8> {
  claim if succeeds { is_latest(result) }

  if read_copy(file, primary_at) is some(primary) { return primary.record }
  read_copy(file, backup_at)?.record else fail no_header()
}

fn no_header() -> Damaged { Damaged { problem: "it has no header, or isn't a store" } }

pub fn publish(file: io.File, record: [u8]) {
  // It changes nothing but the header pages, and so no page that a link leads to.
  claim never uses files except [files.read, io.File.write_at, io.File.sync]
  claim before io.File.write_at(_, at, written) {
    0 <= at and at + written.size <= header_pages * page_size
  }

  // The backup is written first and then the primary, and each reads back as the record.
  claim before io.File.write_at(_, at, written) {
    at == (if io.File.write_at.calls.size == 0 { backup_at } else { primary_at })
      and written.size == page_size
      and decode(written)?.record == record
  }

  // No copy that was there can pass for a later one than these, even if it comes back.
  claim before io.File.write_at(_, _, written) {
    (any read_copy(_, at) returned _ { at == primary_at })
      and (any read_copy(_, at) returned _ { at == backup_at })
      and decode(written) is some(published)
      and every read_copy(_, _) returned found {
        found is not some(earlier) or earlier.serial < published.serial
      }
  }

  // The pages that the record leads to are synced first, and then each copy is in turn.
  claim before io.File.write_at(_, _, _) {
    last io.File.sync returned _ and io.File.sync.calls.size == io.File.write_at.calls.size + 1
  }

  claim if succeeds { io.File.write_at.calls.size == 2 }
  claim if succeeds {
    after io.File.write_at(_, _, _) returned _ { io.File.sync returned _ }
  }

  file.sync()
  serial = read_copy(file, primary_at)?.serial else 0
  write_copy(file, backup_at, record, serial +% 1)

  // Readers prefer this one, so here the commit happens.
  write_copy(file, primary_at, record, serial +% 2)
}

// Returns the record of the last commit, once both copies have it on the disk. A writer has to
// start here, since a copy that was left behind leads to pages that the writer would reuse.
pub fn recover(file: io.File) -> List<u8> {
  // It changes nothing but the header pages, and so no page that a link leads to.
  claim never uses files except [files.read, io.File.write_at, io.File.sync]
  claim before io.File.write_at(_, at, written) {
    0 <= at and at + written.size <= header_pages * page_size
  }

  // It writes just one copy, which reads back as the last commit's record, and then syncs it.
  claim io.File.write_at.calls.size <= 1
  claim before io.File.write_at(_, at, written) {
    (at == primary_at or at == backup_at)
      and written.size == page_size
      and any read_copy(_, from) returned some(kept) {
        from != at and decode(written)?.record == kept.record
      }
  }

  claim if succeeds { is_latest(result) }
  claim if succeeds {
    after io.File.write_at(_, _, _) returned _ { io.File.sync returned _ }
  }

  // Whenever the copy that it leaves alone was read, it had that record too.
  claim if succeeds {
    any io.File.write_at(_, at, _) returned _ {
      any read_copy(_, from) returned _ { from != at }
        and every read_copy(_, from) returned found { from == at or found?.record == result }
    }
  }

  file.sync()  // If the last writer was killed, the copy that we keep may only be in memory.

  // Each is read just once, since a copy whose sync failed may change back between two reads.
  primary = read_copy(file, primary_at)
  backup = read_copy(file, backup_at)
  at = doubtful_at(primary, backup)
  kept = (if at == primary_at { backup } else { primary }) else fail no_header()
  write_copy(file, at, kept.record, kept.serial +% 1)
  kept.record
}

// Where the copy is that the disk may not have. Recovery writes that one, since a crash while it
// wrote the other could leave neither. If they agree, the later one is still in doubt, since bytes
// whose sync failed read back as if they were saved.
fn doubtful_at(primary: Header?, backup: Header?) -> Int {
  // Recovery never writes over the only copy of the last commit's record.
  claim if result == primary_at and primary is some(preferred) {
    backup is some(spare) and spare.record == preferred.record
  }

  claim if result != primary_at { result == backup_at and primary is not none }

  some(preferred) = primary else return primary_at
  some(spare) = backup else return backup_at
  is_backup_later = spare.serial == preferred.serial +% 1
  if spare.record != preferred.record or is_backup_later { backup_at } else { primary_at }
}

fn write_copy(file: io.File, at: Int, record: [u8], serial: u64) {
  file.write_at(at, encode(record, serial))
  file.sync()
}
