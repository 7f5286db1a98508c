// Saves walkers from searching the same ground again and again. It changes no order: each task is
// the one that a plain search would have given.
//
// There are two kinds of kept search:
// - A *vantage* belongs to a node that walkers keep coming back to, such as a main menu. It has the
//   distances from there, for any walker, and points a plain search straight at the nearest exit.
// - A *lookout* belongs to a walker that's stranded. It has all the ground that the walker can get
//   to, and can tell that there's still nothing to do there, so that no search is needed at all.
//
// Neither is told when the map changes. The chart keeps a *journal* of the nodes where the map has
// improved, and each has a bookmark in that. When one is next used, it looks again at just the
// nodes since its bookmark. A change for the worse empties the journal, and a search that has lost
// its place is dropped. The plain search then runs, and may leave a new one behind.

import ./chart { Chart }
import ./choice { choose_task, is_good_choice }
import ./lookout { Lookouts }
import ./plan { Rivals }
import ./vantage { Vantages }
import ./walker { Task, Walker }

pub type KeptSearches { vantages: Vantages = Vantages.new(), lookouts: Lookouts = Lookouts.new() }

// What's kept makes no difference to any order, so it makes none to whether explorers are equal.
pub KeptSearches is Equal {
  fn equals(self, _other: KeptSearches) -> Bool { true }
}

pub fn KeptSearches.new() -> KeptSearches { KeptSearches {} }

// Gives just the task that `choose_task` does with a plain search.
pub fn KeptSearches.task_for(
  edit self,
  chart: Chart,
  name: Str,
  walker: Walker,
  rivals: Rivals,
) -> Task {
  proved require walker.is_on(chart)
  claim is_good_choice(result, chart, walker, rivals)

  if @lookouts.is_still_stranded(chart, name, walker, rivals) { return :idle }
  task = choose_task(chart, walker, rivals, start => @vantages.plan_for(chart, start, rivals))
  if task is :idle { @lookouts.post(chart, name, walker, rivals) }
  task
}

pub fn KeptSearches.forget_walker(edit self, name: Str) { @lookouts.remove(name) }
