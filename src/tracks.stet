// Groups the entries into the rows of the timeline.
import ./roster { Entry, Roster }

pub type Grouping = programs | processes

// `members` are the positions of its entries in the roster. `detail` is too long for a label.
pub data Track { label: Text, members: List<Size>, detail: Text = "" }

type Branch {
  program: Text,
  is_orphan: Bool,
  parent: Size?,
  depth: Size,
  members: List<Size> = [],
  // This includes the work of the branches below it.
  work: Int = 0,
}

// A build may start thousands of compilers, so this has one track for each program below each
// other, as a flame graph does.
pub fn by_program(listed: Roster, rows: Int) -> List<Track> {
  branches = filled_branches(listed)

  // A branch has no more work than its parent, and comes after it, so its parent is ranked first.
  ranked = List
    .filled_by(branches.size, at => Size(at))
    .filter(at => not branches[at].members.is_empty())
    .sorted_by(at => -branches[at].work)
  shown = first_that_fit(branches, ranked, rows)
  var below = List.filled(branches.size, List<Size>()), pending = List<Size>()
  for at in reverse shown.keys().sorted() {
    if branches[at].parent is some(parent) { below[parent].push(at) } else { pending.push(at) }
  }

  var tracks = List<Track>()
  while pending.pop() is some(next) {
    tracks.push(Track { label: label(branches[next]), members: branches[next].members })
    pending.extend(below[next])
  }

  others = ranked.filter(at => not shown.has(at))
  with_others(tracks, others.flat_map(at => copy branches[at].members))
}

// A branch with no members, as in a stretch, is only shown along with one below it, and takes a row
// too.
fn first_that_fit(branches: [Branch], ranked: [Size], rows: Int) -> Set<Size> {
  var shown = Set<Size>()
  for candidate in ranked {
    var needed = List<Size>(), next: Size? = candidate
    while next is some(at) and not shown.has(at) {
      needed.push(at)
      next = branches[at].parent
    }

    if shown.size + needed.size > rows { break }
    shown.extend(needed)
  }

  shown
}

fn filled_branches(listed: Roster) -> List<Branch> {
  var (branches, branch_of) = grow_branches(listed)
  for at, entry in listed.entries {
    edit branch = branches[branch_of[entry.id]]
    branch.members.push(at)
    branch.work += entry.stint.work()
  }

  for at in reverse 0..branches.size {
    if branches[at].parent is some(parent) { branches[parent].work += branches[at].work }
  }

  branches
}

// Returns empty branches, and the position of the one that each entry belongs on, by its id.
fn grow_branches(listed: Roster) -> (List<Branch>, Map<Size, Size>) {
  var branches = List<Branch>(), branch_of = Map<Size, Size>()
  var places = Map<(Size?, Bool, Text), Size>()
  for id, node in listed.tree {
    program = node.program
    parent = listed.parent_of(node).map(above => branch_of[above])
    is_orphan = parent is none and node.is_orphan
    at: Size = same_program_above(branches, parent, program)
      else places.get_or_insert((parent, is_orphan, program), branches.size)
    if at == branches.size {
      depth = if parent is some(above) { branches[above].depth + 1 } else { 0 }
      branches.push(Branch { program, is_orphan, parent, depth })
    }

    branch_of[id] = at
  }

  (branches, branch_of)
}

// Recursive makes share one track, and so do a script and its subshells.
fn same_program_above(branches: [Branch], parent: Size?, program: Str) -> Size? {
  var at = try parent
  while branches[at].program != program { at = try branches[at].parent }
  at
}

fn label(branch: Branch) -> Text {
  var text = "  ".repeat(branch.depth) + branch.program
  if branch.is_orphan { text.add(" (orphan)") }
  if branch.members.size > 1 { text.add(" ×{branch.members.size.with_commas()}") }
  text
}

// Has a track for each of the busiest processes, in the order that they were found.
pub fn by_process(entries: [Entry], rows: Int) -> List<Track> {
  ranked = List.filled_by(entries.size, at => Size(at)).sorted_by(at => -entries[at].stint.work())
  kept = ranked.first_items(rows).sorted()
  tracks = kept.map(at => {
    stint = entries[at].stint
    Track { label: "{entries[at].pid} {stint.program}", members: [at], detail: stint.command_line }
  })

  with_others(tracks, ranked[kept.size..])
}

fn with_others(take tracks: List<Track>, others: [Size]) -> List<Track> {
  if not others.is_empty() {
    tracks.push(Track { label: "({others.size.with_noun("other", "others")})", members: others })
  }

  tracks
}
