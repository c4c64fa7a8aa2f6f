// A project as its knitter is shown it.
import json { Json }
import ./grams { Grams }
import ./label { Label }
import ./pattern { Garment, Section }
import ./project { Project }
import ./stash { Stash }

pub data ProjectView is Json {
  id: Text,
  pattern_id: Text,
  size: Text,
  stitches: Int,
  total_stitches: Int,
  sections: List<SectionView>,
  yarn: List<StashView>,
}

pub data SectionView { name: Text, rows: Int, total_rows: Int, stitches: Int, total_stitches: Int }

pub data StashView {
  color: Text,
  used_grams: Grams,
  left_grams: Grams,
  balls: Map<Text, Grams>,
  unopened: Int,
  label: Label?,
}

pub StashView is Json { writes_null = true }

pub fn ProjectView.new(id: Str, project: Project, garment: Garment) -> ProjectView {
  // The progress that's shown is the stitches of every color in the rows still standing.
  claim result.stitches == garment.sections.sum(section => stitches_standing(project, section))

  sections = garment.sections.map(section => view_section(project, section))
  ProjectView {
    id,
    pattern_id: project.pattern_id,
    size: project.size,
    stitches: sections.sum(section => section.stitches),
    total_stitches: sections.sum(section => section.total_stitches),
    sections,
    yarn: project.stashes.map((color, stash) => view_stash(color, stash)),
  }
}

spec fn stitches_standing(project: Project, section: Section) -> Int {
  project.stashes.keys().sum(color => project.progress.stitches_standing(section, color))
}

fn view_section(project: Project, section: Section) -> SectionView {
  claim result.rows == project.progress.rows_in(section)
  claim result.stitches == stitches_standing(project, section)

  colors = project.stashes.keys()
  SectionView {
    name: section.name,
    rows: project.progress.rows_in(section),
    total_rows: section.row_count(),
    stitches: colors.sum(color => project.progress.stitches_in(section, color)),
    total_stitches: colors.sum(color => section.stitches_of(color)),
  }
}

// `balls` has the form that a weighing takes, so a client can edit it and send it back.
fn view_stash(color: Str, stash: Stash) -> StashView {
  balls = Map.of(stash.balls.entry_list(), entry => (entry.key, Grams(entry.value.grams())))
  StashView {
    color,
    used_grams: stash.used(),
    left_grams: stash.left_with_unopened(),
    balls,
    unopened: stash.unopened,
    label: stash.label,
  }
}
