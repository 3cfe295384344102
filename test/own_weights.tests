// Weights that don't come from `freeze` can be any distance from 0.
import flatwalk { FinalRun, Weights }
import ./helpers/samples { Color }

// Adding one of these to a small whole number is exact.
type Offset = Int where -(1 << 52) <= it <= 1 << 52

fn weights_of(listed: Map<Color, i8>, offset: Offset) -> Weights<Color> {
  Weights.new(Map.of(listed.entry_list(), entry => (entry.key, F64(offset + entry.value))))
}

test "adding the same to every log weight changes no answer" (
  listed: Map<Color, i8>,
  offset: Offset,
  moves: List<(Color, u8, i8)>,
) {
  var run = FinalRun.new(weights_of(listed, 0), Color.red)
  var shifted = FinalRun.new(weights_of(listed, offset), Color.red)
  for (color, draw, log_ratio) in moves {
    random = F64(draw) / 256.0
    is_accepted = run.propose(color, random, F64(log_ratio))
    expect shifted.propose(color, random, F64(log_ratio)) == is_accepted
  }

  expect shifted.estimates() == run.estimates()
  for color in Color.all {
    expect shifted.weights.sample_weight(color) == run.weights.sample_weight(color)
    expect 0.0 < shifted.weights.sample_weight(color) <= 1.0
  }
}
