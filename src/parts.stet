// Hands out the parts of a scan to a pass's workers, until one of them turns out to be damaged.
import ./damage { Damage }

pub type Parts { count: Int, next: Int = 0, damage: (Int, Damage)? = none }

pub fn Parts.new(count: Int) -> Parts { Parts { count } }

pub fn Parts.take_next(edit self) -> Int? {
  if @next == @count or @is_damaged() { return none }
  replace(edit @next, @next + 1)
}

// The parts before this one are all finished too, so the damage that's kept is the scan's first.
pub fn Parts.report(edit self, part: Int, damage: Damage) {
  if @damage is some((earlier, _)) and earlier < part { return }
  @damage = (part, damage)
}

pub fn Parts.is_damaged(self) -> Bool { @damage is not none }

pub fn Parts.fail_if_damaged(self) fails Damage {
  if @damage is some((_, damage)) { fail damage }
}
