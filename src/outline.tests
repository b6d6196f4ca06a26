import io
import system { FakeDisk }
import ./samples { Block, scan }

with Fs, Disk, FileInfo, FileControl = FakeDisk.new()

type Flaw =
  | root_is_leaf
  | branch_is_leaf
  | leaf_is_branch
  | wrong_level
  | wrong_first_key
  | page_used_twice
  | page_past_end
  | leaves_overlap

// Leaves are in pages 1 to 14, their parents in 15 and 16, and the root in 17.
test "a page with a good checksum is damage if it doesn't fit the tree" {
  _ = samples.laid_out([Block { first_page: 1, rows: List.filled(14, 2) }])
  opened = pager.open("tree", :read)
  var branch = read_branch(opened, read_root(opened).children[0], 1)
  rows = read_leaf(opened, branch.children[0], none)

  var written = 15, reported = 15
  flaw = each(Flaw.all)
  match flaw {
    :root_is_leaf => (written, reported) = (17, 17)
    :branch_is_leaf => {}
    :leaf_is_branch => (written, reported) = (1, 1)
    :wrong_level => branch.level = 2
    :wrong_first_key => _ = branch.children.remove(0)
    :page_used_twice => branch.children[1].page = 1
    :page_past_end => branch.children[1].page = 18
    :leaves_overlap => {
      branch.children[11].key = copy "00120".bytes
      reported = 16
    }
  }

  image = if flaw is :root_is_leaf | :branch_is_leaf {
    page.encode_leaf(written, 256, rows)
  } else {
    page.encode_branch(written, 256, branch)
  }

  io.open_to_write("tree").write_at(written * 256, image)
  expect scan() fails Damage.bad_page(reported)
}

// The leaves in pages 6 and 7 are side by side, but aren't neighbors.
test "each page's content says whether its leaf is in order with a neighbor" {
  found = Outline { ..samples.survey_of([7, 1, 2, 3, 6]).outline, branches: [4] }
  expect found.pages_in_use() == 7
  expect found.contents() == [
    :header,
    :leading_leaf,
    :following_leaf,
    :following_leaf,
    :branch,
    :free,
    :lone_leaf,
    :lone_leaf,
  ]
}
