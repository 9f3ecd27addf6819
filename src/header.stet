// The header holds the commit record, which leads to everything else in the file. Replacing it is
// what commits a change.
//
// There are two copies, and one is synced before the other is touched, so a crash can tear only
// one. A commit writes both, and the later one counts. So either may be damaged or left out of date
// without bringing back the commit before, along with whatever had been deleted since.
import io
import xxh
import ./page { Damaged, header_pages, page_size }

const primary_at = 0
const secondary_at = page_size

// A copy is the magic, the record's size as a u16, the record, zeros, the serial, and a checksum of
// all that.
const magic = "dossiers v1\n"
const record_at = magic.size + 2
const checksum_at = page_size - 8
const serial_at = checksum_at - 8
const max_record_size = serial_at - record_at

// The copy that was written last has the higher serial. If they're equal, as in a new store or one
// from before there were serials, the primary counts as the later.
data Header { record: List<u8>, serial: u64 }

fn encode(record: [u8], serial: u64) -> List<u8> {
  require record.size <= max_record_size
  claim result.size == page_size
  claim decode(result) is some(read_back)
    and read_back.record == record
    and read_back.serial == serial

  var contents = List.filled(page_size, u8(0))
  contents[..magic.size].copy_from(magic)
  contents.store_le16(magic.size, u16(record.size))
  contents[record_at..record_at + record.size].copy_from(record)
  contents.store_le64(serial_at, serial)
  contents.store_le64(checksum_at, xxh.xxh64(contents[..checksum_at]))
  contents
}

// Returns none if the copy is torn or damaged.
fn decode(contents: [u8]) -> Header? {
  require contents.size == page_size

  if not contents.starts_with(magic) { return none }
  if contents.load_le64(checksum_at) != xxh.xxh64(contents[..checksum_at]) { return none }

  size = Int(contents.load_le16(magic.size))
  if size > max_record_size { return none }
  Header { record: contents[record_at..record_at + size], serial: contents.load_le64(serial_at) }
}

fn read_copy(file: io.File, at: Int) -> Header? { decode(try file.read_exact(at, page_size)) }

data Copies { primary: Header?, secondary: Header? }

// A caller reads them just once, since a copy whose sync failed may change back between two reads.
fn read_copies(file: io.File) -> Copies {
  Copies { primary: read_copy(file, primary_at), secondary: read_copy(file, secondary_at) }
}

fn Copies.is_secondary_later(self) -> Bool {
  @secondary is some(secondary)
    and (@primary is not some(primary) or secondary.serial > primary.serial)
}

fn Copies.latest(self) -> Header? {
  if @is_secondary_later() { @secondary } else { @primary }
}

fn Copies.later_at(self) -> Int {
  if @is_secondary_later() { secondary_at } else { primary_at }
}

fn Copies.earlier_at(self) -> Int {
  if @is_secondary_later() { primary_at } else { secondary_at }
}

// How far apart the serials are, or none unless both copies have the same record. `write_both`
// leaves 2 after its first write, and 1 after its second.
fn Copies.gap(self) -> u64? {
  primary = try @primary
  secondary = try @secondary
  if primary.record != secondary.record { return none }
  max(primary.serial, secondary.serial) - min(primary.serial, secondary.serial)
}

spec fn have_both_been_read() -> Bool {
  (any read_copy(_, at) returned _ { at == primary_at })
    and (any read_copy(_, at) returned _ { at == secondary_at })
}

// Whether no copy was written after one that has this record.
spec fn is_latest(record: [u8]) -> Bool {
  have_both_been_read() and any read_copy(_, _) returned some(latest) {
    latest.record == record and every read_copy(_, _) returned found {
      found is not some(other) or other.serial <= latest.serial
    }
  }
}

// Whether a crash that tears a write here leaves the other copy with the latest record, or with the
// one that's being written.
spec fn can_be_spared(at: Int) -> Bool {
  (at == primary_at or at == secondary_at)
    and if io.File.write_at called {
      last io.File.write_at(_, previous_at, _) returned _ and previous_at != at
    } else {
      (every read_copy(_, _) returned found { found is none })
        or any read_copy(_, from) returned some(kept) { from != at and is_latest(kept.record) }
    }
}

// Makes a file that has only its headers. It appears whole or not at all, and replaces nothing.
pub fn create_file(path: Path, record: [u8]) {
  claim never uses files except [io.save_new]

  io.save_new(path, encode(record, 0) + encode(record, 0))
}

// Returns the record of the last commit.
pub fn last_record(file: io.File) -> List<u8> {
  claim if succeeds { is_latest(result) }

  read_copies(file).latest()?.record else fail no_header()
}

fn no_header() -> Damaged { Damaged { problem: "it has no header, or isn't a store" } }

pub fn publish(file: io.File, record: [u8]) {
  // It changes nothing but the header pages, and so no page that a link leads to.
  claim never uses files except [files.read, io.File.write_at, io.File.sync]
  claim before io.File.write_at(_, at, written) {
    0 <= at and at + written.size <= header_pages * page_size
  }

  // Each copy reads back as the record, and the last commit is never without one.
  claim before io.File.write_at(_, at, written) {
    can_be_spared(at) and written.size == page_size and decode(written)?.record == record
  }

  // No copy that was there can pass for a later one than these, even if it comes back.
  claim before io.File.write_at(_, _, written) {
    have_both_been_read()
      and decode(written) is some(published)
      and every read_copy(_, _) returned found {
        found is not some(earlier) or earlier.serial < published.serial
      }
  }

  // The pages that the record leads to are synced first, and then each copy is in turn.
  claim before io.File.write_at(_, _, _) {
    last io.File.sync returned _ and io.File.sync.calls.size == io.File.write_at.calls.size + 1
  }

  claim if succeeds { io.File.write_at.calls.size == 2 }
  claim if succeeds {
    after io.File.write_at(_, _, _) returned _ { io.File.sync returned _ }
  }

  file.sync()
  write_both(file, read_copies(file), record)
}

// Returns the record of the last commit, once both copies have it on the disk. A writer has to
// start here, since a copy that was left behind leads to pages that the writer would reuse.
pub fn recover(file: io.File) -> List<u8> {
  // It changes nothing but the header pages, and so no page that a link leads to.
  claim never uses files except [files.read, io.File.write_at, io.File.sync]
  claim before io.File.write_at(_, at, written) {
    0 <= at and at + written.size <= header_pages * page_size
  }

  // It never writes over the only copy of the last commit's record, and it syncs each write before
  // it goes on.
  claim before io.File.write_at(_, at, _) { can_be_spared(at) }
  claim before io.File.write_at(_, _, _) {
    last io.File.sync returned _ and io.File.sync.calls.size == io.File.write_at.calls.size + 1
  }

  claim if succeeds {
    after io.File.write_at(_, _, _) returned _ { io.File.sync returned _ }
  }

  // What it writes reads back as that record, which is the one that it returns.
  claim before io.File.write_at(_, _, written) {
    written.size == page_size and decode(written) is some(mended) and is_latest(mended.record)
  }

  claim if succeeds {
    is_latest(result)
      and io.File.write_at returned _
      and every io.File.write_at(_, _, written) returned _ {
        written.size == page_size and decode(written)?.record == result
      }
  }

  // Whenever a copy that it leaves alone was read, it had that record too.
  claim if succeeds {
    not any read_copy(_, from) returned found {
      found?.record != result and every io.File.write_at(_, at, _) returned _ { at != from }
    }
  }

  file.sync()  // If the last writer was killed, the copy that we keep may only be in memory.

  copies = read_copies(file)
  latest = copies.latest() else fail no_header()
  gap = copies.gap()

  // Bytes whose sync failed read back as if they were saved, so a copy that was written to match
  // the other may not be on the disk. It goes first, since a crash while we wrote the other could
  // leave neither.
  if gap == 1 or gap == 2 {
    write_copy(file, copies.later_at(), latest.record, latest.serial)
  }

  // Only a gap of 1 shows that the earlier copy is on the disk.
  if gap != 1 { write_both(file, copies, latest.record) }
  latest.record
}

// The earlier copy goes first, since the later may be the only one that has the last commit.
fn write_both(file: io.File, copies: Copies, record: [u8]) {
  serial = copies.latest()?.serial else 0
  write_copy(file, copies.earlier_at(), record, serial + 2)
  write_copy(file, copies.later_at(), record, serial + 3)
}

fn write_copy(file: io.File, at: Int, record: [u8], serial: u64) {
  file.write_at(at, encode(record, serial))
  file.sync()
}
