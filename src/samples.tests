// Patterns that several files' tests share.
import json
import ./pattern { Pattern, RowCount, Run, StitchCount }

// Size M has 30,000 grey stitches and 2,000 white ones, and L a fifth more.
pub const sweater_json = `{"title":"Kuura","colors":["grey","white"],"sizes":[`
  + `{"name":"M","sections":[`
  + `{"name":"hem","rows":[{"repeat":20,"stitches":{"grey":200}}]},`
  + `{"name":"body","rows":[{"repeat":100,"stitches":{"grey":220}}]},`
  + `{"name":"yoke","rows":[{"repeat":20,"stitches":{"grey":150,"white":100}},`
  + `{"repeat":10,"stitches":{"grey":100}}]}]},`
  + `{"name":"L","sections":[`
  + `{"name":"hem","rows":[{"repeat":20,"stitches":{"grey":240}}]},`
  + `{"name":"body","rows":[{"repeat":110,"stitches":{"grey":240}}]},`
  + `{"name":"yoke","rows":[{"repeat":20,"stitches":{"grey":180,"white":120}},`
  + `{"repeat":10,"stitches":{"grey":120}}]}]}]}`

// A body of 100 rows of 200 stitches, and a sleeve of 100 rows of 100.
pub const usva_json = `{"title":"Usva","colors":["grey"],"sizes":[{"name":"M","sections":[`
  + `{"name":"body","rows":[{"repeat":100,"stitches":{"grey":200}}]},`
  + `{"name":"sleeve","rows":[{"repeat":100,"stitches":{"grey":100}}]}]}]}`

// Adds labels to a pattern. Both are JSON.
pub fn with_labels(pattern: Str, labels: Str) -> Text {
  pattern.replace(`"sizes":`, "\"labels\":{labels},\"sizes\":")
}

pub const labeled_usva = with_labels(usva_json, `{"grey":{"grams":50,"meters":100}}`)

pub const sweater_labels =
  `{"grey":{"grams":50.00,"meters":100},"white":{"grams":25.00,"meters":80}}`

pub fn sweater() -> Pattern {
  json.try_decode<Pattern>(sweater_json) else panic("it's a pattern")
}

pub fn run(repeat: RowCount, grey: StitchCount, white: StitchCount) -> Run {
  Run { repeat, stitches: Map.of_pairs([("grey", grey), ("white", white)]) }
}
