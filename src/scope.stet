// The part of a run that a report is about.
import ./family { Family }
import ./roster { Roster }
import ./stretch { Stretch }

// With neither of these, it's the whole run.
pub data Scope { stretch: Stretch? = none, family: Family? = none }

// Where the work is that a scope leaves out.
pub table Elsewhere | label: Str {
  other_processes   | "in other processes"
  other_times       | "at other times"
}

// The amounts are in ticks.
pub data LeftOut { elsewhere: Elsewhere, seen: Int, estimated: Int }

// What's in a scope, and the rest of the run's work, nearest first.
pub data Selection { shown: Roster, left_out: List<LeftOut> = [] }

// The stretch is cut first. So "other times" have every process's work, and "other processes" are
// the rest of the stretch.
pub fn Scope.select(self, take whole_run: Roster) -> Selection {
  var selection = Selection { shown: whole_run }
  if @stretch is some(stretch) {
    selection.narrow(:other_times, wider => wider.within(stretch))
  }

  if @family is some(chosen) {
    selection.narrow(:other_processes, wider => wider.only(chosen.members))
  }

  selection
}

fn Selection.narrow(edit self, elsewhere: Elsewhere, narrowed: fn(Roster) -> Roster) {
  kept = narrowed(@shown)
  (seen, estimated) = (@shown.seen() - kept.seen(), @shown.estimated() - kept.estimated())
  @left_out.insert(0, LeftOut { elsewhere, seen, estimated })
  @shown = kept
}
