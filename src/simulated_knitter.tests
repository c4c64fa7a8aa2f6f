// Simulated knitters, whose true use of yarn is known. They differ in tightness, knit unevenly, use
// scales that show whole grams, and sometimes misread them.
import random { Rng }
import ./grams { Grams }
import ./label { Label, LabelMeters }
import ./pattern { Garment, Pattern }
import ./project { Project, cast_on }
import ./stash { BallGrams }

// Grams per stitch, by section and color. If there are labels, they're for a yarn of 100 m in 50 g.
pub type Rates = Map<(Text, Text), F64>

// What truly takes yarn, for a typical knitter.
// A color that's carried behind another's stitch costs `carried_cost` of a stitch of its own.
pub data Fabric { pattern: Pattern, rates: Rates, carried_cost: F64 = 0.0 }

// How balls differ from their label's 50 g: each by up to 4% either way, all by the same, or all by
// 4% less.
pub type Lot = mixed | matched | light

fn Lot.draw(self, edit rng: Rng, count: Size) -> List<F64> {
  match self {
    :mixed => List.filled_by(count, _ => 48.0 + 4.0 * rng.float())
    :matched => List.filled(count, 48.0 + 4.0 * rng.float())
    :light => List.filled(count, 48.0)
  }
}

// The defaults are those of a tidy knitter, who has one cone and weighs after every ten rows.
pub data Habits {
  // How much yarn they use beside a typical knitter. If it's none, it's drawn.
  yarn_factor: F64? = none,
  uses_small_balls: Bool = false,
  // About every 25 rows, wherever in a section that falls.
  weighs_at_random: Bool = false,
  // Somewhere in the first half of what they knit.
  joins_late: Bool = false,
  // Winds up to 15 rows back onto the ball, and weighs before knitting them again.
  weighs_after_unraveling: Bool = false,
  weighs_before_asking: Bool = false,
  // Unravels up to 40 rows just before asking, and can't use their yarn again.
  discards_before_asking: Bool = false,
  // How many times as much yarn the rows take that they have yet to knit when they ask.
  later_factor: F64 = 1.0,
  // In a pattern with labels, how many times its grams per meter their yarn has. If it's none, each
  // color's is drawn, from half to twice.
  yarn_weight: F64? = none,
  // They buy 50 g balls like this, and only count them until they're opened.
  lot: Lot? = none,
}

// A random factor around 1.
pub fn vary(edit rng: Rng, spread: F64) -> F64 { (rng.normal() * spread).exp() }

// `number` counts within the section. `grams` is by color, in the pattern's order.
data Row { section: Int, number: Int, grams: List<F64> }

// A color's balls, which are used up in order, each joined to the one before.
data Yarn { balls: List<F64> = [], used: F64 = 0.0 }

pub type SimulatedKnitter {
  pub readonly project: Project,
  pub readonly garment: Garment,
  colors: List<Text>,
  habits: Habits,
  rows: List<Row>,
  yarns: List<Yarn>,
  // What each of the standing rows took.
  standing: List<List<F64>> = [],
}

pub fn SimulatedKnitter.new(edit rng: Rng, fabric: Fabric, habits: Habits) -> SimulatedKnitter {
  pattern = fabric.pattern
  garment = pattern.sizes[rng.below(pattern.sizes.size)]
  tightness = habits.yarn_factor else vary(edit rng, 0.12)
  var rates = copy fabric.rates
  for _, edit rate in rates { rate *= tightness * vary(edit rng, 0.04) }

  var project = cast_on("kuura", pattern, garment.name) else panic("that's one of its sizes")
  for color in pattern.colors {
    suggested = pattern.label_of(color) else continue
    weight = habits.yarn_weight else 2.0.pow(2.0 * rng.float() - 1.0)
    meters: LabelMeters = (F64(suggested.meters) / weight).round().to_int() else panic("it's small")
    project.change_stash(color, it => it.set_label(Label { grams: 50, meters }))
    for (_, of), edit rate in rates {
      if of == color { rate *= 100.0 / F64(meters) }
    }
  }

  var rows = List<Row>()
  for at, section in garment.sections {
    var number = 0
    for run in section.rows {
      width = run.stitches.values().sum()
      grams = pattern.colors.map(color => {
        own = run.stitches.get(color) else 0
        if own == 0 { return 0.0 }
        rate = rates.get((section.name, color)) else panic("every part has a rate")
        rate * (F64(own) + fabric.carried_cost * F64(width - own))
      })

      for _ in 0..run.repeat {
        number += 1
        rows.push(Row { section: at, number, grams })
      }
    }
  }

  SimulatedKnitter {
    project,
    garment,
    colors: pattern.colors.map(color => Text(color)),
    habits,
    rows,
    yarns: pattern.colors.map(_ => Yarn {}),
  }
}

// Knits the garment's first rows, and reports them.
pub fn SimulatedKnitter.knit(edit self, edit rng: Rng, rows: Int) {
  joining_row = if @habits.joins_late { rng.below(rows / 2 + 1) } else { 0 }
  while @standing.size < joining_row { @knit_row(1.0) }

  @join(edit rng)
  var evenness = 1.0
  while @standing.size < min(rows, @rows.size) {
    if @standing.size % 10 == 0 { evenness = vary(edit rng, 0.04) }
    @knit_row(evenness)
    if @habits.lot is not none { @open_balls() }
    is_due = if @habits.weighs_at_random { rng.chance(0.04) } else { @standing.size % 10 == 0 }
    if is_due { @weigh(edit rng) }
    if @habits.weighs_after_unraveling and rng.chance(0.02) {
      @unravel(rng.between(1, 15), joining_row, keeps_yarn: true)
      @weigh(edit rng)
    }
  }

  if @habits.discards_before_asking { @unravel(rng.between(1, 40), joining_row, keeps_yarn: false) }
  if @habits.weighs_before_asking { @weigh(edit rng) } else { @report_rows() }
  if @habits.lot is not none { @return_spare_balls() }
}

// Opens a color's next ball whenever the others have run out.
fn SimulatedKnitter.open_balls(edit self) {
  for i, color in copy @colors {
    (yarn, opened) = (@yarns[i], @project.stashes[color].balls.size)
    if yarn.balls[..opened].sum() > yarn.used { continue }
    has_begun = @project.progress.stitches_by_section(@garment, color).sum() > 0
    grams = on_scale(yarn.balls[opened])
    @project.change_stash(color, it => it.open_ball("{opened}", grams, has_begun))
  }
}

// Someone who has just enough has no unopened ball that they'll never knit from.
fn SimulatedKnitter.return_spare_balls(edit self) {
  for i, color in copy @colors {
    (need, opened) = (@true_grams_left_to_knit(color), @project.stashes[color].balls.size)
    edit yarn = @yarns[i]
    var kept = opened
    while kept < yarn.balls.size and yarn.balls[..kept].sum() < yarn.used + need { kept += 1 }

    yarn.balls.truncate(kept)
    @project.change_stash(color, it => it.set_unopened(kept - opened))
  }
}

fn SimulatedKnitter.knit_row(edit self, evenness: F64) {
  grams = @rows[@standing.size].grams.map(it => it * evenness)
  for i, edit yarn in @yarns { yarn.used += grams[i] }

  @standing.push(grams)
}

// Balls are added as they are, so what was knitted before doesn't come from them.
fn SimulatedKnitter.join(edit self, edit rng: Rng) {
  @report_rows()
  for i, color in copy @colors {
    count = @rows.sum(row => row.grams[i] / 40.0).to_int_clamped(0, 1_000) + 1
    balls: List<F64> = if @habits.lot is some(lot) {
      lot.draw(edit rng, count)
    } else if @habits.uses_small_balls {
      List.filled_by(count, _ => 50.0 + rng.normal())
    } else {
      [5_000.0]
    }

    has_begun = @project.progress.stitches_by_section(@garment, color).sum() > 0
    @project.change_stash(color, stash => {
      if @habits.lot is not none { return stash.set_unopened(count) }
      for name, grams in balls { stash.add_ball("{name}", on_scale(grams), has_begun) }
    })

    @yarns[i] = Yarn { balls }
  }

  if @habits.lot is not none { @open_balls() }
  if not @standing.is_empty() { @weigh(edit rng) }
}

fn SimulatedKnitter.unravel(edit self, count: Int, joining_row: Int, keeps_yarn: Bool) {
  @report_rows()
  for _ in 0..min(count, @standing.size - joining_row) {
    grams = @standing.pop() else panic("there's a row")
    if not keeps_yarn { continue }
    for i, edit yarn in @yarns { yarn.used -= grams[i] }
  }
}

fn SimulatedKnitter.report_rows(edit self) {
  var rows_left = @standing.size
  for section in @garment.sections {
    (rows, reported) = (min(rows_left, section.row_count()), @project.progress.rows_in(section))
    if rows < reported { @project.unravel(@garment, section, reported - rows) }
    if rows > reported { @project.reach(@garment, section, rows) }
    rows_left -= rows
  }
}

fn on_scale(grams: F64) -> Grams { Grams.units(grams.round().to_int_clamped(0, 10_000) * 100) }

// Weighs each color that has been knitted with. One weighing in fifty is off by about 10 g.
fn SimulatedKnitter.weigh(edit self, edit rng: Rng) {
  @report_rows()
  for i, color in copy @colors {
    stitches = @project.progress.stitches_by_section(@garment, color)
    if stitches.sum() == 0 and @project.stashes[color].weighings.is_empty() { continue }

    var gone = @yarns[i].used + if rng.chance(0.02) { 10.0 * rng.normal() } else { 0.0 }
    var readings = Map<Text, BallGrams>()
    for name, grams in @yarns[i].balls[..@project.stashes[color].balls.size] {
      readings["{name}"] = on_scale(grams - gone)
      gone = max(gone - grams, 0.0)
    }

    @project.change_stash(color, it => it.weigh(readings, stitches) catch :heavier_than_before {})
  }
}

fn SimulatedKnitter.color_at(self, color: Str) -> Int {
  @colors.find_where(it => it == color) else panic("that's one of its colors")
}

pub fn SimulatedKnitter.true_grams_in_hand(self, color: Str) -> F64 {
  yarn = @yarns[@color_at(color)]
  yarn.balls.sum() - yarn.used
}

pub fn SimulatedKnitter.true_grams_left_to_knit(self, color: Str) -> F64 {
  at = @color_at(color)
  @habits.later_factor * @rows[@standing.size..].sum(row => row.grams[at])
}
