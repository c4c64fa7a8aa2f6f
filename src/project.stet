// One knitter's garment: a size of a pattern, the rows knitted so far, and the yarn for it.
import server/store
import ./by_section { covers }
import ./pattern { Garment, Pattern, Section }
import ./progress { Progress }
import ./stash { Stash, StashError }

// There's a stash for each of the pattern's colors.
pub type Project {
  pub readonly pattern_id: Text,
  pub readonly size: Text,
  pub readonly progress: Progress,
  pub readonly stashes: Map<Text, Stash>,
}
  // A project keeps the pattern, size and colors that it was cast on with.
  claim every method {
    @pattern_id == old @pattern_id
      and @size == old @size
      and every color: Text { @stashes.has(color) == (old @stashes).has(color) }
  }

pub Project is store.Row

// Returns none if the pattern has no such size.
pub fn cast_on(pattern_id: Str, pattern: Pattern, size: Str) -> Project? {
  claim (result is not none) == pattern.sizes.any(garment => garment.name == size)
  claim if result is some(project) {
    project.pattern_id == pattern_id and project.size == size and every color: Text {
      project.stashes.has(color) == pattern.colors.any(it => it == color)
    }
  }

  claim if result is some(project) {
    every color, stash in project.stashes {
      stash.label == pattern.label_of(color) and stash.unopened == 0
    }
  }

  if not pattern.sizes.any(garment => garment.name == size) { return none }
  var stashes = Map<Text, Stash>()
  for color in pattern.colors { stashes[color] = Stash(pattern.label_of(color)) }

  Project { pattern_id, size, progress: Progress(), stashes }
}

pub fn Project.reach(edit self, garment: Garment, section: Section, row: Size) {
  claim if succeeds { @progress.rows_in(section) == row } else { identical(self, old self) }
  claim agree_apart_from(section, @progress, old @progress)

  // Knitting rows again doesn't hide that they were unraveled.
  claim every color, stash in @stashes {
    standing = (old @progress).stitches_by_section(garment, color)
    fails or stash.remembers(standing)
  }

  before = copy @progress
  @progress.reach(section, row)
  for color, edit stash in @stashes {
    stash.note_knitting(before.stitches_by_section(garment, color))
  }
}

// This is the only way to take rows back, so the yarn's records hear of every unraveling.
pub fn Project.unravel(edit self, garment: Garment, section: Section, count: Size) {
  claim if succeeds {
    @progress.rows_in(section) == (old @progress).rows_in(section) - count
  } else {
    identical(self, old self)
  }

  claim agree_apart_from(section, @progress, old @progress)
  claim every color, stash in @stashes {
    fails or covers(stash.unraveling.furthest, (old @progress).stitches_by_section(garment, color))
  }

  before = copy @progress
  @progress.unravel(section, count)
  for color, edit stash in @stashes {
    stash.note_unraveling(
      before.stitches_by_section(garment, color),
      @progress.stitches_by_section(garment, color),
    )
  }
}

spec fn agree_apart_from(section: Section, a: Progress, b: Progress) -> Bool {
  every other: Section {
    other.name == section.name or a.rows_in(other) == b.rows_in(other)
  }
}

pub data UnknownColor {}

pub fn Project.change_stash(edit self, color: Str, change: fn(edit Stash) fails StashError) {
  edit stash = @stashes.get(color) else fail UnknownColor {}
  change(edit stash)
}

pub fn Project.garment_in(self, pattern: Pattern) -> read Garment {
  from pattern
  claim result.name == @size

  pattern.sizes.first_where(garment => garment.name == @size)
    else panic("a pattern keeps its sizes")
}

pub fn Project.count_weighings(self) -> Int {
  @stashes.map((_, stash) => stash.weighings.size).sum()
}
