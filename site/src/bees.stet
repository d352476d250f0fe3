// The page asks for its comb through a port. No plan is known to fail the check of its walls, so
// that's how a test can see what the page does if one ever should.
import ./rules/builder { Built }
import ./rules/outline { Outline }
import ./rules/plan { Plan }

pub port Bees {
  build(plan: Plan, outline: Outline, round: Size) pure -> Built?
}

pub data RealBees {}

pub RealBees is Bees {
  fn build(self, plan: Plan, outline: Outline, round: Size) -> Built? {
    builder.build(plan, outline, round)
  }
}
