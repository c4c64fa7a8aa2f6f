// One knitter's garment: a size of a pattern, the rows knitted so far, and the yarn for it.
import ./pattern { Garment, Pattern }
import ./progress { Progress }
import ./stash { Stash }

// There's a stash for each of the pattern's colors.
pub data Project { pattern_id: Text, size: Text, progress: Progress, stashes: Map<Text, Stash> }

// Returns none if the pattern has no such size.
pub fn cast_on(pattern_id: Str, pattern: Pattern, size: Str) -> Project? {
  if not pattern.sizes.any(garment => garment.name == size) { return none }
  var stashes = Map<Text, Stash>()
  for color in pattern.colors { stashes[color] = Stash() }

  Project { pattern_id, size, progress: Progress(), stashes }
}

pub fn Project.garment_in(self, pattern: Pattern) -> read Garment {
  from pattern

  pattern.sizes.first_where(garment => garment.name == @size)
    else panic("a pattern keeps its sizes")
}

pub fn Project.count_weighings(self) -> Int {
  @stashes.map((_, stash) => stash.weighings.size).sum()
}
