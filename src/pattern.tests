import ./samples { sweater }

fn flaw_after(change: fn(edit Pattern)) -> Flaw? {
  var changed = sweater()
  change(edit changed)
  changed.find_flaw()
}

test "a part is a color that a section uses, whatever the size" {
  names = sweater().parts().map(part => "{part.section} {part.color}")
  expect names == ["hem grey", "body grey", "yoke grey", "yoke white"]
}

test "names can't be repeated, and colors have to be listed" {
  expect sweater().find_flaw() is none
  expect flaw_after(it => it.colors[1] = "grey") == :repeated_color
  expect flaw_after(it => it.sizes[1].name = "M") == :repeated_size
  expect flaw_after(it => it.sizes[1].sections[2].name = "hem") == :repeated_section
  expect flaw_after(it => it.colors[1] = "red") == :unlisted_color
}

test "a pattern has at most 100 parts" {
  colors: Colors = List.filled_by(20, i => Name("color {i}"))
  run = Run { stitches: Map.of(colors, color => ("{color}", StitchCount(1))) }
  var sections: Sections = List.filled_by(5, i => Section { name: "section {i}", rows: [run] })
  expect Pattern { title: "Kirjo", colors, sizes: [Garment { name: "M", sections }] }.find_flaw()
    is none

  sections.push(Section { name: "cuff", rows: [Run { stitches: Map.of_pairs([("color 0", 1)]) }] })
  expect Pattern { title: "Kirjo", colors, sizes: [Garment { name: "M", sections }] }.find_flaw()
    == :too_many_parts
}
