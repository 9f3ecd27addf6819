// What links lead to, for the claims that say which bytes a tree or a blob holds.
//
// A proof can't see the disk, but a link has its page's checksum, so it stands for the same
// contents whenever it can be read at all. So a claim is about every table of contents that agrees
// with the pages that its function loaded and stored. There's always such a table, unless two
// different pages had both the same number and the same checksum.
import ./page { Link, page_size }
import ./pager { Pager }

pub spec data Pages { by_link: SpecMap<Link, List<u8>> }

// A missing link is a hole, which is a page of zeros.
pub spec fn Pages.at(self, link: Link?) -> [u8] {
  claim result.size == page_size

  if link is some(to) and @by_link.get(to) is some(contents) and contents.size == page_size {
    return contents
  }

  repeated_byte(0, page_size)
}

// Whether each page that the function has loaded or stored so far is the one in the table.
pub spec fn Pages.agree(self) -> Bool {
  (every page.load(_, link) returned contents { @at(link) == contents })
    and (every Pager.store(_, contents) returned link { link is none or @at(link) == contents })
}
