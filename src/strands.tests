import ./pattern { Run }

type Few = Int where 0 <= it <= 3
type Rows = List<(Few, Few, Few)> where 1 <= it.size <= 6

test "any span of rows gets the guess that it would, counted a row at a time" (drawn: Rows) {
  var runs = List<Run>(), rows = List<(Int, Int)>()
  for (more, grey, white) in drawn {
    runs.push(Run { repeat: more + 1, stitches: Map.of_pairs([("grey", grey), ("white", white)]) })
    if grey > 0 { rows.grow_by(more + 1, (grey, white)) }
  }

  strands = Strands(Section { name: "yoke", rows: runs }, "grey")
  for to in 1..=rows.size {
    for from in 0..to {
      (stitches, end) = (rows[from..to].sum(row => row.0), rows[..to].sum(row => row.0))
      due = yarn_per_stitch(rows[from..to])
      expect (strands.extra_for(stitches, end).exp() - due).abs() < 1e-9
      if from == 0 {
        expect strands.extra_for(2 * end, end) == strands.extra_for(end, end)
      }

      if to == rows.size {
        expect strands.extra_for(stitches, none) == strands.extra_for(stitches, end)
      }
    }
  }
}

fn yarn_per_stitch(rows: [(Int, Int)]) -> F64 {
  rows.sum(((grey, white)) => F64(grey) + 0.3 * F64(white)) / F64(rows.sum(row => row.0))
}
