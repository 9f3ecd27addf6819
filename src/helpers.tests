import bitset { BitSet }
import io
import ./header
import ./pager { Pager }

pub fn empty_pager() -> Pager {
  header.create_file("store", [])
  Pager.new(io.open_to_write("store"), BitSet.new())
}
