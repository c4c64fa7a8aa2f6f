// Puts knitting in terms that are the same for every size of a pattern, so that it can be pooled.
import ./pattern { Garment, Part, Pattern }
import ./project { Project }
import ./stash { Stash }
import ./strands { Strands }
import ./stretch { find_stretches }

// Some knitting of one color, as stitches in each part. `part` is a position in `Parts.list`.
// `strand_extra` is 0 for stitches that are like the part's average (`Strands.extra_for`).
pub data Share { part: Int, stitches: Int, strand_extra: F64 = 0.0 }
pub type Work = List<Share>

// What some work weighed. It doesn't say whose it was.
pub data Measurement { work: Work, grams: F64 }

// A pattern's parts, numbered.
pub type Parts {
  pub readonly list: List<Part>,
  numbers: Map<Part, Int>,
  // The parts that share a row with another color.
  colorwork: Set<Part>,
  // For each of those, by the size's name and the part's number.
  strands: Map<(Text, Int), Strands>,
}
  claim every part, number in @numbers { @list.get(number) == part }

pub fn Parts.new(pattern: Pattern) -> Parts {
  list = pattern.parts()
  var numbers = Map<Part, Int>()
  for number, part in list { numbers[part] = number }

  colorwork = find_colorwork(pattern)
  Parts { list, numbers, colorwork, strands: find_strands(pattern, list, colorwork) }
}

fn find_colorwork(pattern: Pattern) -> Set<Part> {
  var found = Set<Part>()
  for section in pattern.sizes.flat_map(garment => garment.sections) {
    for run in section.rows {
      colors = run.stitches.keys().filter(color => run.stitches_of(color) > 0)
      if colors.size > 1 {
        found.extend(colors.map(color => Part { section: section.name, color }))
      }
    }
  }

  found
}

fn find_strands(
  pattern: Pattern,
  parts: [Part],
  colorwork: Set<Part>,
) -> Map<(Text, Int), Strands> {
  var strands = Map<(Text, Int), Strands>()
  for number, part in parts {
    if not colorwork.has(part) { continue }
    for garment in pattern.sizes {
      section = garment.sections.first_where(it => it.name == part.section) else continue
      strands[(garment.name, number)] = Strands(section, part.color)
    }
  }

  strands
}

pub fn Parts.is_colorwork(self, part: Part) -> Bool { @colorwork.has(part) }

// `stitches` is for each of the garment's sections. They're the last ones there, unless `ends` says
// how many were standing after them.
pub fn Parts.work(self, garment: Garment, color: Str, stitches: [Int], ends: [Int] = []) -> Work {
  // Every stitch is there once, under its own section and color.
  claim result.sum(share => share.stitches)
    == range_list(0, garment.sections.size).sum(i => stitches[i])
  claim every i, section in garment.sections {
    stitches[i] == 0 or any share in result {
      share.stitches == stitches[i]
        and @list.get(share.part) is some(part)
        and part.section == section.name
        and part.color == color
    }
  }

  var work = List<Share>()
  for i, section in garment.sections {
    if stitches[i] == 0 { continue }
    part = @numbers.get(Part { section: section.name, color })
      else panic("every stitch is in one of the pattern's parts")
    strand_extra = @strands.get((garment.name, part))?.extra_for(stitches[i], ends.get(i)) else 0.0
    work.push(Share { part, stitches: stitches[i], strand_extra })
  }

  work
}

pub fn Parts.measure(self, project: Project, garment: Garment) -> List<Measurement> {
  var measurements = List<Measurement>()
  for color, stash in project.stashes { measurements.append(@measure_color(garment, color, stash)) }

  measurements
}

fn Parts.measure_color(self, garment: Garment, color: Str, stash: Stash) -> List<Measurement> {
  find_stretches(stash).map(stretch => Measurement {
    work: @work(garment, color, stretch.stitches, ends: stash.weighings[stretch.to - 1].stitches),
    grams: F64(stretch.grams.units) / 100.0,
  })
}

// What's pooled from a color depends on the yarn used, and not on the balls' names or what's left.
pub proof fn balls_are_not_pooled(parts: Parts, garment: Garment, color: Str, a: Stash, b: Stash) {
  require identical(a.weighings, b.weighings), a.began_late == b.began_late
  require a.early_weighings == b.early_weighings
  claim identical(parts.measure_color(garment, color, a), parts.measure_color(garment, color, b))
}
