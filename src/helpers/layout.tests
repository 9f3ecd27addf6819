// What each page holds in a store that `make_urn_and_vase` has just made. museum.tests checks this.

pub const header_copies: List<Int> = [0, 1]

pub const urn_first = 2
pub const urn_overflow = 3
pub const urn_index = 4
pub const urn_pages: List<Int> = [urn_first, urn_overflow, urn_index]

pub const vase_first = 5
pub const vase_overflow = 6
pub const vase_index = 7
pub const vase_pages: List<Int> = [vase_first, vase_overflow, vase_index]

pub const urn_bucket = 8
pub const vase_bucket = 9
pub const directory = 10
pub const catalog_pages: List<Int> = [urn_bucket, vase_bucket, directory]

pub const page_map = 11
pub const page_count = 12
