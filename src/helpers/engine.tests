// Helpers for the tests that call the engine directly, on a fake disk.
import bitset { BitSet }
import io
import ../header
import ../page { page_size }
import ../pager { Pager }

pub fn empty_pager(path: Path = "store") -> Pager {
  header.create_file(path, [])
  Pager.new(io.open_to_write(path), BitSet.new())
}

pub type Damage = flipped_byte | zeroed | replaced_by_next | cut_off

pub fn Damage.apply_to_page(self, number: Int) {
  intact = io.read("store")
  file = io.open_to_write("store")
  at = number * page_size
  match self {
    :flipped_byte => file.write_at(at + 20, [~intact[at + 20]])
    :zeroed => file.write_at(at, List.filled(page_size, u8(0)))
    :replaced_by_next => file.write_at(at, intact[(at + page_size) % intact.size..][..page_size])
    :cut_off => file.resize(at + 100)
  }
}
