// Why the walk gives up only where there's no way. If a branch that this walk has sprouted has a
// way home in the beats that are left, then so has one of the children that it still has.
part of tree

pub spec fn Tree.is_new(self, start: State, beats: Int) -> Bool {
  @path == [0]
    and @branches.size > 0
    and @branches[0].first == 0
    and @branches[0].option.next == start
    and @left == beats
}

pub spec fn Tree.is_new_with_way(self, graph: Graph) -> Bool {
  @branches.size > 0
    and @is_new(@branches[0].option.next, @left)
    and graph.has_way(@branches[0].option.next, @left)
}

spec fn any_leads_home(branches: [Branch], graph: Graph, first: Size, end: Int, left: Int) -> Bool {
  any child in first..min(end, branches.size) {
    graph.has_way(branches[child].option.next, left - branches[child].option.beats)
  }
}

// If the branch has a way home in that many beats, one of its children continues it.
spec fn has_heir(branches: [Branch], graph: Graph, at: Size, left: Int) -> Bool {
  at < branches.size
    and (not graph.has_way(branches[at].option.next, left)
      or any_leads_home(branches, graph, branches[at].first, branches[at].end, left))
}

// The branch has an heir, and none of its children has been taken, apart from the one that's named.
spec fn is_fresh(branches: [Branch], graph: Graph, at: Size, left: Int, taken: Int) -> Bool {
  has_heir(branches, graph, at, left)
    and at < branches[at].first
    and branches[at].end <= branches.size
    and every child in branches[at].first..branches[at].end {
      child == taken or branches[child].first == 0
    }
}

// So many branches before the last on the path are fresh, and each depends only on the branches
// before its children's. If the phrase is known to have a way, they go right back to the root.
spec fn has_fresh_parents(
  branches: [Branch],
  graph: Graph,
  path: [Size],
  left: Int,
  count: Int,
  has_way: Bool,
) -> Bool {
  opaque

  decreases path.size

  at = path.last() else return false
  if at >= branches.size { return count <= 0 and not has_way }
  if count <= 0 {
    return not has_way or (path.size == 1 and graph.has_way(branches[at].option.next, left))
  }

  parent = path.get(path.size - 2) else return false
  more = left + branches[at].option.beats
  is_fresh(branches, graph, parent, more, at)
    and branches[parent].first <= at < branches[parent].end
    and has_fresh_parents(
      branches[..branches[parent].first],
      graph,
      path[..path.size - 1],
      more,
      count - 1,
      has_way,
    )
}

pub spec fn Tree.keeps_ways(self, graph: Graph, fresh: Int, has_way: Bool) -> Bool {
  opaque
  if fresh == 0 and not has_way { return true }
  at = @path.last() else return false
  if at >= @branches.size { return false }
  first = @branches[at].first
  if first == 0 {
    return has_fresh_parents(@branches, graph, @path, @left, fresh, has_way)
  }

  fresh > 0
    and first <= @branches.size
    and is_fresh(@branches, graph, at, @left, -1)
    and has_fresh_parents(@branches[..first], graph, @path, @left, fresh - 1, has_way)
}

// The branch is being given children, which are all that follow the old branches.
spec fn is_sprouting(before: [Branch], after: [Branch], at: Size) -> Bool {
  at < before.size <= after.size
    and after[at].option == before[at].option
    and after[at].first == before.size
    and (every other in 0..before.size { other == at or after[other] == before[other] })
    and every child in before.size..after.size { after[child].first == 0 }
}

spec fn sprouts(before: [Branch], after: [Branch], at: Size) -> Bool {
  is_sprouting(before, after, at) and after[at].end == after.size
}

pub proof fn sprouting_keeps_ways(
  before: Tree,
  after: Tree,
  graph: Graph,
  fresh: Size,
  has_way: Bool,
) {
  require before.keeps_ways(graph, fresh, has_way),
    before.path.size > 0,
    after.path == before.path,
    after.left == before.left

  spec at = before.path[before.path.size - 1]

  require sprouts(before.branches, after.branches, at),
    has_heir(after.branches, graph, at, after.left),
    before.branches[at].first == 0

  claim after.keeps_ways(graph, fresh + 1, has_way), after.branches[at].first != 0
}

pub proof fn advancing_keeps_ways(
  before: Tree,
  after: Tree,
  graph: Graph,
  fresh: Size,
  has_way: Bool,
) {
  require before.keeps_ways(graph, fresh, has_way),
    before.path.size > 0,
    after.path.size == before.path.size + 1

  spec (at, child) = (before.path[before.path.size - 1], after.path[before.path.size])

  require after.branches == before.branches, after.path[..before.path.size] == before.path
  require at < before.branches.size,
    0 < before.branches[at].first <= child < before.branches[at].end,
    child < before.branches.size
  require after.left == before.left - before.branches[child].option.beats

  claim after.keeps_ways(graph, fresh, has_way)
}

pub proof fn cutting_keeps_ways(
  before: Tree,
  after: Tree,
  graph: Graph,
  fresh: Size,
  has_way: Bool,
) {
  require before.path.size > 1,
    after.path == before.path[..before.path.size - 1],
    fresh > 0 or not has_way

  spec (at, parent) = (before.path[before.path.size - 1], before.path[before.path.size - 2])

  require at < before.branches.size,
    parent < before.branches.size,
    0 < before.branches[parent].end <= before.branches.size
  require fresh == 0
    or (has_fresh_parents(before.branches, graph, before.path, before.left, fresh, has_way)
      and not graph.has_way(before.branches[at].option.next, before.left))
  require after.left == before.left + before.branches[at].option.beats

  spec last = before.branches[parent].end - 1
  spec shorter =
    before.branches.with_item_at(parent, Branch { ..before.branches[parent], end: u32(last) })

  require after.branches == shorter.with_item_at(at, shorter[last])

  claim after.keeps_ways(graph, fresh, has_way)
}
