import ./census
import ./helpers { built_from }
import ./seams

fn expect_worth_seeing(design: Design) {
  comb = built_from(design.plan, design.outline, seams.rounds).comb
  expect census.odd_cells(comb.whole).size >= 6
  expect Set.of(comb.whole.map(cell => cell.site.patch)).size == design.plan.starts.size
}

test "every example shows all its patches, and some odd cells" {
  for example in Example.all { expect_worth_seeing(example.design()) }
}

test "so does every surprise" (seed: u32) { expect_worth_seeing(surprise(seed)) }
