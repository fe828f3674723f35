// A module's size on each page. A bundler drops the code that a page doesn't use, so they can
// differ.

// From this page on, the module has this many bytes.
data Change { page: Size, bytes: Size }

// Only the changes from one page to the next are kept, since a site can have thousands of pages.
pub type Sizes { first: Size, changes: List<Change> = [] }
  claim every later in 0..@changes.size {
    every earlier in 0..later { @changes[earlier].page < @changes[later].page }
  }

pub spec fn Sizes.of_page(self, page: Int) -> Size {
  opaque
  @changes.last_where(change => change.page <= page)?.bytes else @first
}

// Whether all the pages from this one on have yet to be given a size.
pub spec fn Sizes.is_unset_from(self, page: Int) -> Bool {
  every change in @changes { change.page < page }
}

pub spec fn Sizes.is_everywhere(self, bytes: Int) -> Bool {
  @is_unset_from(0) and every page: Int { @of_page(page) == bytes }
}

pub fn Sizes.everywhere(bytes: Size) -> Sizes {
  claim result.is_everywhere(bytes)

  Sizes { first: bytes }
}

pub fn Sizes.on(self, page: Size) -> Size {
  claim result == @of_page(page)

  count = @changes.partition_point(change => change.page <= page)
  if count == 0 { @first } else { @changes[count - 1].bytes }
}

// Gives the module this size on the page, and on every later one.
pub fn Sizes.set_from(edit self, page: Size, bytes: Size) {
  proved require @is_unset_from(page)
  claim @is_unset_from(page + 1)
  claim every other: Int {
    @of_page(other) == if other >= page { bytes } else { (old self).of_page(other) }
  }

  if bytes != (@changes.last()?.bytes else @first) { @changes.push(Change { page, bytes }) }
}
