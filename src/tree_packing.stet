// Packs the branches that a run's splits have left half full. Edits never do this.
part of tree

// Packs the branches that have changed above and beside this key into as few pages as they can
// take. The branch before them is filled too, since it has any room that the last packing left.
pub fn Tree.pack_branches(edit self, around: [u8]) {
  var level = 1
  while level < @path_to(around).size {
    var key = @key_before_changes(around, level)
    while @fill_branch(key, level) is some(next) { key = next }
    level += 1
  }

  @drop_added_pages()
}

// Goes back through the branches at one level, and returns a key in the first that hasn't changed.
fn Tree.key_before_changes(edit self, from: [u8], level: Size) -> page.Key {
  var key = copy from
  loop {
    path = @path_to(key)
    number = path[path.size - level].page
    if not @changed_branches.has(number) { return key }
    key = @leaf_before(@branches[number].children[0].key)?.key else return key
  }
}

// Gives the branch at this level above `key` as many of the next one's children as it can hold, if
// that one has changed. Returns a key in the branch to fill next: the same one, if it took them
// all.
fn Tree.fill_branch(edit self, key: [u8], level: Size) -> page.Key? {
  path = @path_to(key)
  depth = path.size - level
  next_key = try @key_after(path[..depth])
  next_path = @path_to(next_key)
  (number, next_number) = (path[depth].page, next_path[depth].page)
  if not @changed_branches.has(next_number) { return none }

  var used = @branches[number].children.sum(child => child.size()), count = 0
  for child in @branches[next_number].children {
    used += child.size()
    if used > page.capacity(@page_size()) { break }
    count += 1
  }

  if count == 0 { return next_key }

  var moved = copy @branches[next_number].children
  rest = Branch { level, children: moved.split_off(count) }
  key_to_fill = rest.children.first()?.key else moved[0].key
  @branches[number].children.append(moved)
  @changed_branches.add(number)
  @replace_child(next_path[..depth], @store_branch(next_number, rest))
  key_to_fill
}

// Splits may have lengthened the file for branches that packing has since emptied. This moves the
// last branches to those pages, so that the commit adds no more than it needs.
fn Tree.drop_added_pages(edit self) {
  committed = @page_count()
  for from in reverse committed..@space().page_count {
    to = @space().free.lowest() else break
    if to < from and @branches.has(from) {
      @move_page(:branch(@branches[from]), from, @allocate())
      @release(from)
    }
  }

  _ = @cut_toward(committed)
}
