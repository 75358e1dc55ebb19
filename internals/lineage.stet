// Which of the objects that were created since the last collection exist at a moment.
//
// They're numbered in order, and form a tree: an object's parent is the newest one that existed
// when it was created. A moment has its newest object and that one's ancestors, so a single number
// says which it has. That's its tip, which is one more than its newest object's number.

// A branch is a run of objects that were created without an undo of any. It grew from the tip
// `fork`, which is in the branch `parent`. `jump` is an ancestor that's chosen as in a skew binary
// list, so that a search takes a logarithmic number of steps.
type Branch { start: u32 = 0, fork: u32 = 0, parent: u32 = 0, jump: u32 = 0, depth: u32 = 0 }

pub type Lineage {
  branches: List<Branch> = [Branch {}],
  count: u32 = 0,
  // The present's tip, and the branch that it's in.
  pub readonly tip: u32 = 0,
  tip_branch: u32 = 0,
}

pub fn Lineage.new() -> Lineage { Lineage {} }

// Creates an object in the present, and returns its number.
pub fn Lineage.add(edit self) -> u32 {
  if @tip < @count { @add_branch() }
  @count += 1
  @tip = @count
  @count - 1
}

fn Lineage.add_branch(edit self) {
  parent = @branches[@tip_branch]
  above = @branches[parent.jump]
  are_even = parent.depth - above.depth == above.depth - @branches[above.jump].depth
  jump = if are_even { above.jump } else { @tip_branch }
  @branches.push(Branch {
    start: @count,
    fork: @tip,
    parent: @tip_branch,
    jump,
    depth: parent.depth + 1,
  })

  @tip_branch = u32(@branches.size - 1)
}

pub fn Lineage.return_to(edit self, tip: u32) {
  @tip = tip
  @tip_branch = u32(@branches[1..].partition_point(branch => branch.start < tip))
}

pub fn Lineage.has(self, number: u32) -> Bool {
  var branch = @branches[@tip_branch]
  if number >= branch.start { return number < @tip }
  while number < @branches[branch.parent].start {
    branch =
      @branches[if number < @branches[branch.jump].start { branch.jump } else { branch.parent }]
  }

  number < branch.fork
}
