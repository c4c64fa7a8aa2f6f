// Puts knitting in terms that are the same for every size and yarn, so that it can be pooled.
import ./by_section { fewer_of }
import ./label { Label }
import ./pattern { Garment, Part, Pattern }
import ./project { Project }
import ./stash { Stash }
import ./strands { Strands, average_extra }
import ./stretch { Span, find_own_spans, find_pooled_stretches }

// Some knitting of one color, as stitches in each part. `part` is a position in `Parts.list`.
// `strand_extra` is 0 for stitches that are like the part's average over all sizes.
pub data Share { part: Int, stitches: Int, strand_extra: F64 = 0.0, grams_per_meter: F64 = 1.0 }
pub type Work = List<Share>

// What these stitches weigh in their own yarn, given the logarithm of the meters that each takes.
pub fn Share.grams_at(self, log_rate: F64) -> F64 {
  F64(@stitches) * log_rate.exp() * @grams_per_meter
}

pub fn count_stitches(work: [Share]) -> F64 { work.sum(share => F64(share.stitches)) }

// What some work weighed on the scale. It doesn't say whose it was.
pub data Measurement { work: Work, grams: F64 }

// One project's measurements, by color.
pub type ByColor = Map<Text, List<Measurement>>

// A project's measurements as its own knitter has them. The `uncounted` ones no longer count, or
// never did, as stretch.stet explains.
pub data OwnMeasurements { counting: List<Measurement> = [], uncounted: List<Measurement> = [] }

// A part's strands, by the size's name. All sizes share one rate, so they're set against one
// average.
data Colorwork { average_extra: F64, sizes: Map<Text, Strands> }

// A pattern's parts, numbered.
pub type Parts {
  pub readonly list: List<Part>,
  numbers: Map<Part, Int>,
  // The parts that share a row with another color.
  colorwork: Map<Part, Colorwork>,
  has_labels: Bool,
}
  claim every part, number in @numbers { @list.get(number) == part }

pub fn Parts.new(pattern: Pattern) -> Parts {
  list = pattern.parts()
  var numbers = Map<Part, Int>()
  for number, part in list { numbers[part] = number }

  colorwork = Map.of(find_colorwork(pattern).keys(), part => (part, Colorwork(pattern, part)))
  Parts { list, numbers, colorwork, has_labels: pattern.has_labels() }
}

fn find_colorwork(pattern: Pattern) -> Set<Part> {
  var found = Set<Part>()
  for section in pattern.sizes.flat_map(garment => garment.sections) {
    for run in section.rows {
      colors = run.stitches.keys().filter(color => run.stitches_of(color) > 0)
      if colors.size > 1 {
        found.extend(colors.map(color => Part { section: section.name, color }))
      }
    }
  }

  found
}

fn Colorwork.new(pattern: Pattern, part: Part) -> Colorwork {
  var sizes = Map<Text, Strands>()
  for garment in pattern.sizes {
    section = garment.sections.first_where(it => it.name == part.section) else continue
    sizes[garment.name] = Strands(section, part.color)
  }

  Colorwork { average_extra: average_extra(sizes.values()), sizes }
}

pub fn Parts.is_colorwork(self, part: Part) -> Bool { @colorwork.has(part) }

// What strands are guessed to add to a part, on average. It's none unless the part is colorwork.
pub fn Parts.average_extra(self, part: Part) -> F64? { @colorwork.get(part)?.average_extra }

// A measurement's stitches are all of one color.
pub fn Parts.by_color(self, take project: List<Measurement>) -> ByColor {
  var colors: ByColor = Map()
  for measurement in take project {
    color = @list[measurement.work[0].part].color
    colors.get_or_insert(color, []).push(measurement)
  }

  colors
}

// In a pattern without labels every yarn is taken to weigh 1 g a meter, so nothing is converted.
pub fn Parts.grams_per_meter(self, label: Label?) -> F64 {
  if not @has_labels { return 1.0 }
  (label else panic("a project starts with its pattern's labels")).grams_per_meter()
}

// `stitches` is for each of the garment's sections. They're the last ones there, unless `ends` says
// how many were standing after them.
pub fn Parts.work(
  self,
  garment: Garment,
  color: Str,
  label: Label?,
  stitches: [Int],
  ends: [Int] = [],
) -> Work {
  // Every stitch is there once, under its own section and color.
  claim result.sum(share => share.stitches)
    == range_list(0, garment.sections.size).sum(i => stitches[i])
  claim every i, section in garment.sections {
    stitches[i] == 0 or any share in result {
      share.stitches == stitches[i]
        and @list.get(share.part) is some(part)
        and part.section == section.name
        and part.color == color
    }
  }

  claim every share in result { identical(share.grams_per_meter, @grams_per_meter(label)) }

  grams_per_meter = @grams_per_meter(label)
  var work = List<Share>()
  for i, section in garment.sections {
    if stitches[i] == 0 { continue }
    part = Part { section: section.name, color }
    number = @numbers.get(part) else panic("every stitch is in one of the pattern's parts")
    strand_extra = if @colorwork.get(part) is some(colorwork) {
      colorwork.sizes[garment.name].extra_for(stitches[i], ends.get(i)) - colorwork.average_extra
    } else {
      0.0
    }

    work.push(Share { part: number, stitches: stitches[i], strand_extra, grams_per_meter })
  }

  work
}

// What a project gives the pool, which hears of a color's unraveling only at its next weighing.
pub fn Parts.measure(self, project: Project, garment: Garment) -> List<Measurement> {
  var measurements = List<Measurement>()
  for color, stash in project.stashes { measurements.append(@measure_color(garment, color, stash)) }

  measurements
}

fn Parts.measure_color(self, garment: Garment, color: Str, stash: Stash) -> List<Measurement> {
  @measure_spans(garment, color, stash, find_pooled_stretches(stash))
}

// The same for the project's own knitter, whose unraveling tells at once.
pub fn Parts.measure_own(self, project: Project, garment: Garment) -> OwnMeasurements {
  var own = OwnMeasurements {}
  for color, stash in project.stashes {
    standing = project.progress.stitches_by_section(garment, color)
    spans = find_own_spans(stash, since: fewer_of(stash.unraveling.fewest, standing))
    own.counting.append(@measure_spans(garment, color, stash, spans.counting))
    own.uncounted.append(@measure_spans(garment, color, stash, spans.uncounted))
  }

  own
}

fn Parts.measure_spans(
  self,
  garment: Garment,
  color: Str,
  stash: Stash,
  spans: [Span],
) -> List<Measurement> {
  spans.map(span => Measurement {
    work: @work(
      garment,
      color,
      stash.label,
      span.stitches,
      ends: stash.weighings[span.to - 1].stitches,
    ),
    grams: F64(span.grams.units) / 100.0,
  })
}

// What's pooled from a color depends on its weighings and label, and not on the balls' names,
// what's left, how many are unopened or what has been unraveled since.
pub proof fn balls_are_not_pooled(parts: Parts, garment: Garment, color: Str, a: Stash, b: Stash) {
  require identical(a.weighings, b.weighings), a.began_late == b.began_late
  require a.early_weighings == b.early_weighings, a.label == b.label
  claim identical(parts.measure_color(garment, color, a), parts.measure_color(garment, color, b))
}
