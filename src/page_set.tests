type SmallPage = Int where 0 <= it < 12

test "matches a list of flags" (start: [Bool; 12], changes: List<(SmallPage, Bool)>) {
  var pages = PageSet.of_flags(start), flags = List.filled_by(12, at => start[at])
  for (number, is_added) in changes {
    if is_added { pages.add(number) } else { expect pages.remove(number) == flags[number] }
    flags[number] = is_added

    expect List.filled_by(12, other => pages.has(other)) == flags
    expect pages.size == flags.count(flag => flag)
    expect pages.lowest() == flags.find(true)
    expect pages.highest() == flags.find_last_where(flag => flag)

    var longest: Block? = none, size = 0
    for at, flag in flags {
      size = if flag { size + 1 } else { 0 }
      if size >= (longest?.size else 1) { longest = Block { first: at + 1 - size, size } }
    }

    expect pages.longest() == longest
  }
}
