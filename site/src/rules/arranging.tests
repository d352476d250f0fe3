import random
import ./design { Design }
import ./examples { Example }
import ./format { Format, Measure }
import ./helpers { fully_worded, typewritten }
import ./outline { Outline }

fn arranged(design: Design) -> Layout? {
  brief = Brief {
    cut: design.cut() else panic("a picture has no layout"),
    outline: design.outline.corners(),
    passages: wording.passages(design),
    figure_height: 700,
  }

  arrange(brief, (_, text) => typewritten(text))
}

fn fitted(design: Design) -> Layout { arranged(design) else panic("it doesn't fit") }

fn worded_jar(jar_width: Measure, jar_height: Measure) -> Design {
  Design { ..fully_worded(), jar_width, jar_height }
}

test "the name is beside the comb on a wide label, and under it on a tall one" {
  (wide, tall) = (fitted(worded_jar(90, 60)), fitted(worded_jar(60, 80)))
  expect wide.comb.x < 0 and wide.lines[0].x > wide.comb.x + 5600 * wide.comb.scale / 1000
  expect tall.comb.x.abs() <= 1 and tall.lines[0].y > tall.comb.y + 6400 * tall.comb.scale / 1000
}

test "a long name wraps, and a label that's too small for its words has no layout" {
  title = "Hollow Oak Farm Raw Unfiltered Spring Wildflower Honey 2027"
  expect fitted(Design { ..fully_worded(), title }).lines.count(line => line.part == :name) > 1
  expect arranged(Design { ..worded_jar(40, 40), title, weight: 1001 }) is none
  expect arranged(Design { ..worded_jar(150, 100), title, weight: 1001 }) is not none
}

test "a word is never split, so one that's wider than the label doesn't fit" {
  // Each letter is 2.12 mm wide at 12 points, and there's room for 84 mm.
  expect arranged(Design { ..fully_worded(), title: "M".repeat(39) }) is not none
  expect arranged(Design { ..fully_worded(), title: "M".repeat(40) }) is none
}

test "a weight doesn't fit if its ounces are too wide for a line" {
  // Each letter is 4.29 mm wide, so "(176.4 oz)" takes 42.9 mm, and the margins take 6.3.
  design = Design { ..Example.three_ways.design(), format: :jar, jar_height: 100, weight: 5000 }
  expect fitted(Design { ..design, jar_width: 50 }).lines.map(line => line.text)
    == ["5000 g", "(176.4 oz)"]
  expect arranged(Design { ..design, jar_width: 49 }) is none
}

test "a comb with no lettering reaches the margin" (
  jar_width: Measure,
  jar_height: Measure,
  outline: Outline,
) {
  design = Design { ..Example.three_ways.design(), format: :jar, jar_width, jar_height, outline }
  comb = fitted(design).comb
  across = outline.corners().map(corner => (comb.x + corner.x * comb.scale / 1000).abs()).max()
  down = outline.corners().map(corner => (comb.y + corner.y * comb.scale / 1000).abs()).max()
  expect (across else 0) > 49 * jar_width - 330 or (down else 0) > 49 * jar_height - 330
}

// The page counts on this, to show a label whose words don't fit.
test "a comb by itself fits on the smallest labels, whatever its outline" {
  (format, jar_width, jar_height) =
    each((Format.lid, 40, 40), (Format.jar, 40, 40), (Format.jar, 40, 150), (Format.jar, 150, 40))
  bare = Design { ..Example.three_ways.design(), format, jar_width, jar_height, lid_diameter: 40 }
  expect arranged(Design { ..bare, outline: each(Outline.all) }) is not none
}

test "a lid of 60 has its comb over the name and the small print, whatever the outline" {
  lid = fitted(Design { ..fully_worded(), format: :lid, outline: each(Outline.all) })
  expect lid.lines.map(line => line.text) == ["Hollow Oak Honey", "Raw wildflower honey"]
  expect lid.comb.x == 0 and lid.comb.y < 0 and lid.comb.scale > 200
}

test "a lid with no lettering is filled by its comb" (lid_diameter: Measure, outline: Outline) {
  comb = fitted(Design { ..Example.three_ways.design(), format: :lid, lid_diameter, outline }).comb
  reaches = outline.corners().map(
    corner => F64(corner.x * comb.scale / 1000).hypot(F64(comb.y + corner.y * comb.scale / 1000))
  )
  expect reaches.any(reach => reach > F64(49 * lid_diameter - 330))
}

fn scattered_words(edit rng: random.Rng, letters: Int) -> Text {
  var text = ""
  for _ in 0..rng.below(letters + 1) {
    text.add(if rng.chance(0.2) { " " } else { ["a", "b", "c", "d", "j", "Å"][rng.below(6)] })
  }

  text
}

fn scattered_label(edit rng: random.Rng) -> Design {
  Design {
    ..worded_jar(rng.between(40, 110), rng.between(40, 110)),
    outline: Outline.all[rng.below(Outline.all.size)],
    title: scattered_words(edit rng, 60),
    subtitle: scattered_words(edit rng, 60),
    weight: if rng.chance(0.3) { none } else { rng.between(10, 1500) },
    producer: scattered_words(edit rng, 120),
    batch: scattered_words(edit rng, 60),
  }
}

// The check would hide a slip in the arranging, by turning it into "doesn't fit".
test "what fits on a label fits on a larger one" {
  set_time_limit(120s)
  var rng = random.new(14), fits = 0
  for _ in 0..100 {
    design = scattered_label(edit rng)
    if arranged(design) is none { continue }
    fits += 1
    expect arranged(Design { ..design, jar_width: design.jar_width + rng.between(1, 40) })
      is not none
    expect arranged(Design { ..design, jar_height: design.jar_height + rng.between(1, 40) })
      is not none
  }

  expect 50 < fits < 95
}

test "what fits on a lid fits on a larger one" {
  set_time_limit(120s)
  var rng = random.new(14), fits = 0
  for _ in 0..100 {
    design = Design { ..scattered_label(edit rng), format: :lid, lid_diameter: rng.between(40, 80) }
    if arranged(design) is none { continue }
    fits += 1
    expect arranged(Design { ..design, lid_diameter: design.lid_diameter + rng.between(1, 70) })
      is not none
  }

  expect 30 < fits < 95
}
