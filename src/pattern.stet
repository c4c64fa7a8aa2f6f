// A pattern, as its designer enters it: the stitches of each color, in each row of each size.
import json { Json }
import ./label { Label }

// The time that learning takes grows with the square of this.
const max_parts = 100

pub type Name = Text
  where it.char_count() <= 60 and not it.is_blank(), "must have 1 to 60 characters"

pub type Title = Text
  where it.char_count() <= 200 and not it.is_blank(), "must have 1 to 200 characters"

pub type RowCount = Int where 1 <= it <= 10_000
pub type StitchCount = Int where 0 <= it <= 10_000

// One row, or several alike that follow each other. `stitches` is for one of them, by color.
pub data Run { repeat: RowCount = 1, stitches: Map<Text, StitchCount> }

pub type Runs = List<Run> where 1 <= it.size <= 10_000
pub data Section { name: Name, rows: Runs }

// One size of the garment. Sections that have the same name in two sizes are learned together.
pub type Sections = List<Section> where 1 <= it.size <= 30
pub data Garment { name: Name, sections: Sections }

pub type Colors = List<Name> where 1 <= it.size <= 20
pub type Sizes = List<Garment> where 1 <= it.size <= 30

// `labels` are by color, for the yarn that the pattern was written for.
pub data Pattern { title: Title, colors: Colors, sizes: Sizes, labels: Map<Text, Label>? = none }
pub Pattern is Json

// One color in one section. Each part has its own grams per stitch.
pub data Part { section: Text, color: Text }

pub fn Run.stitches_of(self, color: Str) -> StitchCount { @stitches.get(color) else 0 }

pub fn Section.row_count(self) -> Int { @rows.sum(run => run.repeat) }

pub fn Section.stitches_of(self, color: Str) -> Int {
  @rows.sum(run => run.repeat * run.stitches_of(color))
}

pub fn Pattern.has_labels(self) -> Bool { @labels is some(labels) and not labels.is_empty() }
pub fn Pattern.label_of(self, color: Str) -> Label? { @labels?.get(color) }

// The parts that have stitches in any size.
pub fn Pattern.parts(self) -> List<Part> {
  var parts = Set<Part>()
  for garment in @sizes {
    for section in garment.sections {
      for color in @colors {
        if section.stitches_of(color) > 0 { parts.add(Part { section: section.name, color }) }
      }
    }
  }

  parts.keys()
}

pub type Flaw =
  | repeated_color
  | repeated_size
  | repeated_section
  | unlisted_color
  | mismatched_labels
  | too_many_parts

// Why this pattern can't be published, if there's a reason.
pub fn Pattern.find_flaw(self) -> Flaw? {
  if has_repeats(@colors) { return :repeated_color }
  if has_repeats(@sizes.map(garment => garment.name)) { return :repeated_size }
  if @has_labels() and not @labels_just_its_colors() { return :mismatched_labels }
  for garment in @sizes {
    if has_repeats(garment.sections.map(section => section.name)) { return :repeated_section }
    for section in garment.sections {
      if not section.rows.all(run => @lists_colors_of(run)) { return :unlisted_color }
    }
  }

  if @parts().size > max_parts { :too_many_parts } else { none }
}

fn Pattern.lists_colors_of(self, run: Run) -> Bool {
  run.stitches.all((color, _) => @colors.any(listed => listed == color))
}

fn Pattern.labels_just_its_colors(self) -> Bool {
  @labels?.size == @colors.size and @colors.all(color => @label_of(color) is not none)
}

fn has_repeats(names: [Name]) -> Bool { Set.of(names).size < names.size }
