// A stash as earlier builds saved it, before its unraveling was one record. It's converted as it's
// read, so these types have to stay as they are.
part of stash

data WeighingV1 {
  used: UsedGrams,
  stitches: List<Int>,
  unraveled: Int = 0,
  furthest: List<Int> = [],
  fewest: List<Int> = [],
  unraveled_by_section: List<Int> = [],
}

type StashV1 {
  balls: Map<Text, Ball>,
  weighings: List<WeighingV1>,
  began_late: Bool,
  early_weighings: Size = 0,
  unraveled: Int = 0,
  furthest: List<Int> = [],
  fewest: List<Int> = [],
  label: Label? = none,
  unopened: BallCount = 0,
  unraveled_by_section: List<Int> = [],
}
  claim @unopened == 0 or @label is not none
  claim @early_weighings <= @weighings.size
  claim every _, ball in @balls { ball.readings.size <= @weighings.size }
  claim every skipped in 0..@weighings.size {
    @weighings[@weighings.size - 1 - skipped].used == used_before(@balls, skipped)
  }

pub StashV1 is store.Row

fn StashV1.upgraded(take self) -> Stash {
  Stash {
    balls: @balls,
    weighings: @weighings.map(it => it.upgraded()),
    began_late: @began_late,
    early_weighings: @early_weighings,
    unraveling: Unraveling {
      total: @unraveled,
      by_section: @unraveled_by_section,
      furthest: @furthest,
      fewest: @fewest,
    },
    label: @label,
    unopened: @unopened,
  }
}

fn WeighingV1.upgraded(self) -> Weighing {
  Weighing {
    used: @used,
    stitches: @stitches,
    unraveling: Unraveling {
      total: @unraveled,
      by_section: @unraveled_by_section,
      furthest: @furthest,
      fewest: @fewest,
    },
  }
}
