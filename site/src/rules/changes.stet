// The changes to one river's mud that can still be undone.
import ./mud { Mud }

const most_changes = 40

// `earlier` has the mud as each change found it, oldest first.
pub type Changes { pub readonly earlier: List<Mud> = [] }
  claim @earlier.size <= most_changes
  claim every k in 1..@earlier.size { is_reshaped(@earlier[k - 1], @earlier[k]) }

pub fn Changes.new() -> Changes { Changes {} }

spec fn is_reshaped(before: Mud, after: Mud) -> Bool {
  before.natural == after.natural and before.heights != after.heights
}

// Whether undoing would give this mud's river another shape, if there's anything to undo.
pub spec fn Changes.lead_to(self, now: Mud) -> Bool {
  if @earlier.last() is some(last) { is_reshaped(last, now) } else { true }
}

// Whether these are the last forty of `others` and one more change, which found this mud.
pub spec fn Changes.follow(self, others: Changes, found: Mud) -> Bool {
  @earlier == others.earlier[max(others.earlier.size - 39, 0)..] + [found]
}

// Only a change to the mud is a step to undo.
pub fn Changes.record(edit self, take before: Mud, after: Mud) {
  proved require @lead_to(before) and before.natural == after.natural
  claim @lead_to(after)
  spec all = old @earlier + if old before == after { [] } else { [old before] }
  claim @earlier == all[max(all.size - 40, 0)..]

  if before == after { return }

  @earlier.push(before)
  if @earlier.size > most_changes { _ = @earlier.remove(0) }
}

pub fn Changes.take_back(edit self) -> Mud? {
  claim if result is some(mud) { old @earlier == @earlier + [mud] and @lead_to(mud) }
  claim (result is none) == (old @earlier).is_empty()

  @earlier.pop()
}
