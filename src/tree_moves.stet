// Puts leaves and branches in the pages that a run, a shrink or a trim has chosen for them.
part of tree

// Moves the node in `from` to a page that the caller has taken, or whose leaf it's about to
// replace. Its old page is then the caller's.
pub fn Tree.move_page(edit self, take node: page.Node, from: PageNumber, to: PageNumber) {
  if from == @root and node is :branch(root) {
    @forget(from)
    return @store_root(to, root)
  }

  parents = @path_above(node, from)
  @forget(from)
  entries = match take node {
    :leaf(rows) => @store_rows(to, rows)
    :branch(branch) => @store_branch(to, branch)
  }

  @replace_child(parents, entries)
}

// Finds the entry for the node in this page. An old copy of some other node has none.
fn Tree.path_above(edit self, node: page.Node, number: PageNumber) -> List<Turn> {
  var path = @path_to(match node {
    :leaf(rows) => rows[0].key
    :branch(branch) => branch.children.first()?.key else fail page.Damage.bad_page(number)
  })

  if node is :branch(_) {
    path.truncate(
      path.find_where(turn => turn.page == number) else fail page.Damage.bad_page(number)
    )
  }

  if @child_at(path)?.page != number { fail page.Damage.bad_page(number) }
  path
}

pub fn Tree.node(edit self, number: PageNumber) -> page.Node {
  if @branches.get(number) is some(branch) { return :branch(branch) }
  if @changed_leaves.get(number) is some(rows) { return :leaf(rows) }

  node = outline.read_node(@pager, number)
  if node is :leaf(rows) {
    path = @path_to(rows[0].key)
    outline.check_leaf(number, rows, @child_at(path), @key_after(path))
  }

  node
}

// Puts new leaves in place of consecutive old ones. Each goes in one of their pages, or in a page
// that the caller has taken. Of their pages, those in `vacated` are released.
pub fn Tree.replace_leaves(
  edit self,
  outgoing: [Child],
  take incoming: Map<PageNumber, List<Row>>,
  vacated: PageSet,
) {
  for leaf in outgoing[1..] { @replace_child(@path_to(leaf.key), []) }
  for leaf in outgoing {
    if vacated.has(leaf.page) { @release(leaf.page) }
  }

  var entries = List<Child>()
  for number, rows in incoming { entries += @store_rows(number, rows) }
  @replace_child(@path_to(outgoing[0].key), entries)
}
