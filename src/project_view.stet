// A project as its knitter is shown it.
import json { Json }
import ./pattern { Garment, Section }
import ./project { Project }

pub data ProjectView is Json {
  id: Text,
  pattern_id: Text,
  size: Text,
  stitches: Int,
  total_stitches: Int,
  sections: List<SectionView>,
}

pub data SectionView { name: Text, rows: Int, total_rows: Int, stitches: Int, total_stitches: Int }

pub fn ProjectView.new(id: Str, project: Project, garment: Garment) -> ProjectView {
  sections = garment.sections.map(section => view_section(project, section))
  ProjectView {
    id,
    pattern_id: project.pattern_id,
    size: project.size,
    stitches: sections.sum(section => section.stitches),
    total_stitches: sections.sum(section => section.total_stitches),
    sections,
  }
}

fn view_section(project: Project, section: Section) -> SectionView {
  colors = project.stashes.keys()
  SectionView {
    name: section.name,
    rows: project.progress.rows_in(section),
    total_rows: section.row_count(),
    stitches: colors.sum(color => project.progress.stitches_in(section, color)),
    total_stitches: colors.sum(color => section.stitches_of(color)),
  }
}
