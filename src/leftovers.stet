// Guards what lies past the header's last page, which the next commit would cut off.
//
// A file is longer than its header says after a kill, and also if the header is an old copy. Only
// the tree can tell which, so it has to be sound before the rest is cut off.
import ./outline
import ./pager { Pager }

// Fails if the file has such leftovers and the tree is damaged. An old header may name an old copy
// of the root, which only the leaves give away, so they're read too if rows are at stake.
pub fn check_tree_before_cut(opened: Pager) {
  if not opened.has_leftovers() { return }

  found = outline.read(opened)
  if opened.has_stray_node() {
    found.scan(opened, _ => {})
  }
}
