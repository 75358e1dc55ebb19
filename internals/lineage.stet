// Which of the objects that were created since the last collection exist at a moment.
//
// They're numbered in order, and form a tree: an object's parent is the newest one that existed
// when it was created. A moment has its newest object and that one's ancestors, so a single number
// says which it has. That's its tip, which is one more than its newest object's number.

// A branch is a run of objects that were created without an undo of any. It grew from the tip
// `fork`, which is in the branch `parent`. `jump` is an ancestor that's chosen as in a skew binary
// list, so that a search takes a logarithmic number of steps.
type Branch { start: u32 = 0, fork: u32 = 0, parent: u32 = 0, jump: u32 = 0, depth: u32 = 0 }

pub type Lineage {
  branches: List<Branch> = [Branch {}],
  pub readonly count: u32 = 0,
  // The present's tip, and the branch that it's in.
  pub readonly tip: u32 = 0,
  tip_branch: u32 = 0,
}
  claim form_a_tree(@branches) and every branch in @branches { branch.start <= @count }
  claim @tip <= @count and is_in_branch(@branches, @tip, @tip_branch)
  claim @branches.size == 1 or @branches[@branches.size - 1].start < @count

// Whether the moment with this tip has the object.
pub spec fn Lineage.had(self, tip: Int, number: Int) -> Bool {
  opaque
  any at in 0..@branches.size {
    is_in_branch(@branches, tip, at)
      and if number >= @branches[at].start { number < tip } else { inherits(@branches, at, number) }
  }
}

spec fn is_in_branch(branches: [Branch], tip: Int, at: Int) -> Bool {
  0 <= at < branches.size
    and (at == 0 or branches[at].start < tip)
    and every later in at + 1..branches.size { tip <= branches[later].start }
}

// Whether a branch's moments have an object that's older than the branch.
spec fn inherits(branches: [Branch], at: Int, number: Int) -> Bool {
  decreases at

  if not 0 <= at < branches.size or branches[at].parent >= at { return false }
  parent = branches[at].parent
  if number >= branches[parent].start {
    number < branches[at].fork
  } else {
    inherits(branches, parent, number)
  }
}

spec fn form_a_tree(branches: [Branch]) -> Bool {
  branches.size > 0 and branches[0] == Branch {} and every at, branch in branches {
    (at == 0 or branch.parent < at)
      and branch.jump <= at
      and branch.fork <= branch.start
      and (every earlier in 0..at { branches[earlier].start < branch.start })
      and every number in 0..branches[branch.jump].start {
        inherits(branches, at, number) == inherits(branches, branch.jump, number)
      }
  }
}

pub fn Lineage.new() -> Lineage {
  claim result.count == 0 and result.tip == 0

  Lineage {}
}

// Creates an object in the present, and returns its number.
pub fn Lineage.add(edit self) -> u32 {
  claim result == old @count and @tip == @count == result + 1
  claim every number: u32 {
    @had(@tip, number) == (number == result or (old self).had(old @tip, number))
  }

  claim every tip in 0..=result {
    every number: u32 { @had(tip, number) == (old self).had(tip, number) }
  }

  if @tip < @count {
    branch = @next_branch()
    prove every at in 0..@branches.size {
      every number: u32 {
        inherits(@branches + [branch], at, number) == inherits(@branches, at, number)
      }
    }

    @branches.push(branch)
    @tip_branch = u32(@branches.size - 1)
  }

  @count += 1
  @tip = @count
  @count - 1
}

fn Lineage.next_branch(self) -> Branch {
  parent = @branches[@tip_branch]
  above = @branches[parent.jump]
  are_even = parent.depth - above.depth == above.depth - @branches[above.jump].depth
  jump = if are_even { above.jump } else { @tip_branch }
  Branch { start: @count, fork: @tip, parent: @tip_branch, jump, depth: parent.depth + 1 }
}

pub fn Lineage.return_to(edit self, tip: u32) {
  require tip <= @count
  claim @tip == tip and @count == old @count
  claim every other: u32 {
    every number: u32 { @had(other, number) == (old self).had(other, number) }
  }

  (@tip, @tip_branch) = (tip, @branch_of(tip))
}

fn Lineage.branch_of(self, tip: u32) -> u32 {
  u32(@branches[1..].partition_point(branch => branch.start < tip))
}

pub fn Lineage.has(self, number: u32) -> Bool {
  claim result == @had(@tip, number)

  @search(@tip, @tip_branch, number)
}

// The same for the moment with this tip.
pub fn Lineage.has_at(self, tip: u32, number: u32) -> Bool {
  claim result == @had(tip, number)

  @search(tip, @branch_of(tip), number)
}

inline fn Lineage.search(self, tip: u32, tip_branch: u32, number: u32) -> Bool {
  proved require is_in_branch(@branches, tip, tip_branch)
  claim result == @had(tip, number)

  var at = tip_branch
  if number >= @branches[at].start { return number < tip }
  while number < @branches[@branches[at].parent].start {
    invariant inherits(@branches, at, number) == inherits(@branches, tip_branch, number)

    branch = @branches[at]
    at = if number < @branches[branch.jump].start { branch.jump } else { branch.parent }
  }

  number < @branches[at].fork
}

// For each object, the tip that it was created at.
pub fn Lineage.parent_tips(self) -> List<u32> {
  var tips = List.filled_by(@count, number => u32(number))
  for branch in @branches[1..] { tips[branch.start] = branch.fork }
  tips
}

pub proof fn only_older_objects_exist(lineage: Lineage) {
  claim every tip: u32 {
    every number: u32 {
      if lineage.had(tip, number) { number < tip }
    }
  }
}
