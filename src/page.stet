// The fixed-size pages that a store's file is divided into, and the links that lead to them.
import io
import xxh

pub const page_size = 4096

// The file begins with two copies of the header, and no link leads to those.
pub const header_pages = 2

// A file's offsets end at 2^62.
pub const max_pages = (1 << 62) / page_size

pub type PageNumber = Int where header_pages <= it < max_pages

// A link carries the checksum of the page that it leads to. A checksum in the page itself would
// also pass for what an earlier owner left there, if the disk lost a write.
pub data Link { number: PageNumber, checksum: u64 }

// The file doesn't hold what the engine wrote.
pub data Damaged { problem: Text }

pub Damaged is Shown {
  fn text(self) -> Text { "the store is damaged: {@problem}" }
}

// The disk gave an I/O error for this page. That isn't damage, since the page may read again.
pub data Unreadable { number: PageNumber, cause: io.Error }

pub Unreadable is Shown {
  fn text(self) -> Text { "{@cause}" }
}

pub fn Unreadable.as_damage(self) -> Damaged { Damaged { problem: "page {@number} can't be read" } }

pub fn Link.to(number: PageNumber, contents: [u8]) -> Link {
  Link { number, checksum: xxh.xxh64(contents) }
}

pub fn load(file: io.File, link: Link) -> List<u8> {
  claim if succeeds {
    result.size == page_size and xxh.xxh64(result) == link.checksum
  }

  claim before io.File.read_exact(_, at, _) { at == link.number * page_size }

  found = file.read_exact(link.number * page_size, page_size) catch cause {
    if cause.reason is :other { fail Unreadable { number: link.number, cause } }
    fail cause
  }

  contents = found else fail Damaged { problem: "page {link.number} is past the end of the file" }
  if xxh.xxh64(contents) != link.checksum {
    fail Damaged { problem: "page {link.number} doesn't match its checksum" }
  }

  contents
}

// A missing link is a hole, which reads as a page of zeros.
pub fn load_or_zeros(file: io.File, link: Link?) -> List<u8> {
  claim if succeeds { result.size == page_size }
  claim if link is none {
    succeeds and every byte in result { byte == 0 }
  }

  if link is some(present) { load(file, present) } else { List.filled(page_size, u8(0)) }
}
