// Finds the one original that a trace number refers to.
import ./entries {
  Original, Trace, has_lost_zero, restore_zero_spec, has_lost_zero_spec, restore_zero,
}

pub type Match = missing | one(Original) | several

// Where a trace number occurs among the originals.
type Position = at(Size) | repeated

pub type Originals {
  pub readonly all: List<Original>,
  pub readonly needed_zero: Bool,  // If a trace number did, the accounts may have lost zeros too.
  positions: Map<Text, Position>,
}
  claim every trace: Text { is_position(@positions.get(trace), @all, trace) }
  claim every original in @all { not has_lost_zero_spec(original.trace) }

pub spec fn occurrences(originals: [Original], trace: Str) -> Int {
  originals.count(original => original.trace == trace)
}

spec fn is_position(position: Position?, originals: [Original], trace: Str) -> Bool {
  match position {
    none => occurrences(originals, trace) == 0
    some(:at(index)) => occurrences(originals, trace) == 1
      and index < originals.size
      and originals[index].trace == trace
    some(:repeated) => occurrences(originals, trace) > 1
  }
}

// These are the given originals, each with its trace number in full and nothing else changed.
pub spec fn are_restored(originals: [Original], given: [Original]) -> Bool {
  originals.size == given.size and every index, original in originals {
    original.trace == restore_zero_spec(given[index].trace)
      and Original { ..original, trace: given[index].trace } == given[index]
  }
}

// Puts back the zero of any trace number that has lost it.
pub fn Originals.new(take all: List<Original>) -> Originals {
  claim are_restored(result.all, old all)
  claim result.needed_zero == (old all).any(original => has_lost_zero_spec(original.trace))

  var positions = Map<Text, Position>(), needed_zero = false
  for index, edit original in all {
    invariant every trace: Text { is_position(positions.get(trace), all[..index], trace) }
    invariant are_restored(all[..index], (old all)[..index]) and all[index..] == (old all)[index..]

    if has_lost_zero(original.trace) {
      // allow(slow-guard): it only reads the 15 digits.
      original.trace = restore_zero(original.trace)
      needed_zero = true
    }

    positions[original.trace] = if positions.has(original.trace) { :repeated } else { :at(index) }
  }

  Originals { all, needed_zero, positions }
}

pub fn Originals.find(self, trace: Trace) -> Match {
  claim (result is :missing) == (occurrences(@all, restore_zero_spec(trace)) == 0)
  claim (result is :several) == (occurrences(@all, restore_zero_spec(trace)) > 1)
  claim if result is :one(found) { @all.has(found) and found.trace == restore_zero_spec(trace) }
  claim if result is :one(found) {
    every original in @all {
      if original.trace == restore_zero_spec(trace) { original == found }
    }
  }

  // The test spares most trace numbers a copy.
  position = if has_lost_zero(trace) {
    @positions.get(restore_zero(trace))
  } else {
    @positions.get(trace)
  }

  match position {
    none => :missing
    some(:at(index)) => :one(@all[index])
    some(:repeated) => :several
  }
}
