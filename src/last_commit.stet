// What the header says of a store's last commit.
import bytes { Bytes }
import io
import ./blob { Blob }
import ./header
import ./page { Damaged }

pub data CommitRecord { catalog: Blob = Blob {}, page_map: Blob = Blob {} }
CommitRecord is Bytes { is_saved = true }

pub fn CommitRecord.decode(saved: [u8]) -> CommitRecord {
  bytes.try_decode<CommitRecord>(saved) else fail Damaged { problem: "its header can't be read" }
}

// The first half of opening a Reader, which is what to use unless you have the catalog in memory
// already, as a Shelf may. Only the header has been read. Writers wait until it's dropped.
pub data LastCommit { file: io.File, catalog: Blob, page_map: Blob }

// Fails with `busy` if a writer still has the store after `wait`.
pub fn LastCommit.open(path: Path, wait: Duration) -> LastCommit {
  claim before io.File.sync(_) { io.File.lock returned _ }
  claim before header.last_record(_) { io.File.lock returned _ }
  claim if succeeds { io.File.sync called }

  file = io.open(path)
  file.lock(wait, shared: true)

  // If the last writer was killed, its header may only be in memory. A disk that can't be written
  // or synced at all has nothing waiting there.
  file.sync() catch io.Error { reason: :read_only | :invalid | :unsupported, .. } {}

  record = CommitRecord.decode(header.last_record(file))
  LastCommit { file, catalog: record.catalog, page_map: record.page_map }
}
