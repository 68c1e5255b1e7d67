// Where a student stands: which mistakes are open or overcome, and whether they've finished.
import json { Json }
import ./diagnosis
import ./hand { Placement }
import ./mistakes { Mistake }

pub const count_to_overcome = 4
pub const pass_mark = 8

pub type Count = Int where 0 <= it < count_to_overcome
pub type Status = open(count: Count) | overcome(hand: Int)

// `right` is the cards that were right in all of those hands.
pub data Finish { hands: Int, right: Int, overcome: List<Mistake> }

pub type Standing {
  // A mistake that has never been named has no status.
  statuses: Map<Mistake, Status> = Map(),
  // Whether the last hand counted toward finishing, and reached the pass mark.
  pub readonly has_passed: Bool = false,
  pub readonly finish: Finish? = none,
}

pub Standing is Json

pub fn Standing.new() -> Standing { Standing {} }

pub fn Standing.status(self, mistake: Mistake) -> Status? { @statuses.get(mistake) }

pub fn Standing.is_open(self, mistake: Mistake) -> Bool { @status(mistake) is some(:open(_)) }

pub fn Standing.open_mistakes(self) -> List<Mistake> {
  claim every mistake: Mistake { result.has(mistake) == (@status(mistake) is some(:open(_))) }

  Mistake.all.filter(it => @is_open(it))
}

pub fn Standing.ever_named(self) -> List<Mistake> {
  claim every mistake: Mistake { result.has(mistake) == (@status(mistake) is not none) }

  Mistake.all.filter(it => @statuses.has(it))
}

// This is all that a hand does if it was dealt before there was a finish.
pub fn Standing.opening(self, named: [Mistake]) -> Standing {
  claim every mistake: Mistake {
    result.status(mistake)
      == (if named.has(mistake) { some(Status.open(0)) } else { @status(mistake) })
  }

  claim not result.has_passed and result.finish == @finish

  var statuses = @statuses
  for mistake in named { statuses[mistake] = :open(0) }
  Standing { statuses, has_passed: false, finish: @finish }
}

// The standing once hand `number` has been marked. `right_in_all` includes that hand's cards.
pub fn Standing.after(self, placements: [Placement], number: Int, right_in_all: Int) -> Standing {
  claim every mistake: Mistake {
    result.status(mistake) == next_status(mistake, @status(mistake), placements, number)
  }

  claim result.has_passed == (diagnosis.count_right(placements) >= 8)

  // A student finishes at the first marking that earns it, and then the finish never changes.
  claim if @finish is not none { result.finish == @finish }
  claim if @finish is none {
    (result.finish is not none)
      == (@has_passed
        and result.has_passed
        and every mistake: Mistake { not result.is_open(mistake) })
  }

  claim if @finish is none and result.finish is some(finish) {
    finish.hands == number and finish.right == right_in_all and every mistake: Mistake {
      finish.overcome.has(mistake) == (result.status(mistake) is some(:overcome(_)))
    }
  }

  var statuses = @statuses
  for mistake, status in @statuses {
    invariant every it: Mistake {
      statuses.get(it)
        == (if _rest.has(it) { @status(it) } else { count_on(it, @status(it), placements, number) })
    }

    if status is :open(count) {
      statuses[mistake] = counted(mistake, count, placements, number)
    }
  }

  var now = Standing { ..self, statuses }.opening(diagnosis.diagnose(placements))
  now.has_passed = diagnosis.count_right(placements) >= pass_mark
  if @finish is none and @has_passed and now.has_passed and now.open_mistakes().is_empty() {
    now.finish = Finish { hands: number, right: right_in_all, overcome: now.ever_named() }
  }

  now
}

fn counted(mistake: Mistake, count: Count, placements: [Placement], number: Int) -> Status {
  claim result == count_on(mistake, :open(count), placements, number)

  if placements.any(it => mistake.is_tested_by(it.card) and diagnosis.explains(mistake, it)) {
    return :open(0)
  }

  total = count + placements.count(it => mistake.is_tested_by(it.card) and it.is_right())
  if total >= count_to_overcome { :overcome(number) } else { :open(total) }
}

// The rule for one mistake, with its numbers written out again.
spec fn next_status(
  mistake: Mistake,
  was: Status?,
  placements: [Placement],
  number: Int,
) -> Status? {
  if diagnosis.diagnose(placements).has(mistake) { return :open(0) }
  count_on(mistake, was, placements, number)
}

spec fn count_on(mistake: Mistake, was: Status?, placements: [Placement], number: Int) -> Status? {
  some(:open(count)) = was else return was
  is_followed = any it in placements {
    mistake.pick(it.card) != it.card.answer() and it.pile == mistake.pick(it.card)
  }

  if is_followed { return :open(0) }
  right = placements.count(
    it => mistake.pick(it.card) != it.card.answer() and it.pile == it.card.answer()
  )
  if count + right >= 4 { :overcome(number) } else { :open(count + right) }
}
