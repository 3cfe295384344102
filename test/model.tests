// Compares the tuner and the final run with slow, plain versions that share none of their code.
import flatwalk { Estimate, FinalRun, Options, Percent, Tuner, Weights }
import ./helpers/samples { Color }

data Row { color: Color, penalty: F64, visits: Int = 0, test_visits: Int = 0 }

data Model {
  options: Options,
  rows: List<Row>,
  at: Int = 0,
  step: F64 = 1.0,
  has_passed: Bool = false,
  proposals: Int = 0,
  forced_moves: Int = 0,
  tours: List<List<Color>> = [[]],  // The last one is under way.
}

fn Model.discover(edit self, color: Color) -> Int {
  if @rows.find_where(row => row.color == color) is some(index) { return index }
  @rows.push(Row { color, penalty: @rows[@at].penalty })
  @start_test_afresh()
  @rows.size - 1
}

fn Model.drop(edit self, color: Color) -> Bool {
  current = @rows[@at].color
  if color == current or @rows.all(row => row.color != color) { return false }
  @rows = @rows.filter(row => row.color != color)
  @at = @rows.find_where(row => row.color == current) else panic("the walk's bin stays")
  @start_test_afresh()
  @tours = [[]]
  true
}

fn Model.start_test_afresh(edit self) {
  for edit row in @rows { row.test_visits = 0 }
  @has_passed = false
}

fn Model.propose(edit self, color: Color, random: F64, log_ratio: F64) -> Bool {
  if log_ratio == F64.infinity() {
    @forced_moves += 1
    @start_test_afresh()
  }

  var is_accepted = false
  if log_ratio != -F64.infinity() {
    to = @discover(color)
    is_accepted = random < (@rows[@at].penalty - @rows[to].penalty + log_ratio).exp()
    if is_accepted { @at = to }
  }

  @proposals += 1
  @rows[@at].penalty += @step
  @rows[@at].visits += 1
  @rows[@at].test_visits += 1
  @extend_tour()
  if @is_even() {
    @step /= 2.0
    for edit row in @rows { row.test_visits = 0 }
    @has_passed = true
  }

  is_accepted
}

fn Model.extend_tour(edit self) {
  last = @tours.size - 1
  @tours[last].push(@rows[@at].color)
  if @rows.all(row => @tours[last].has(row.color)) { @tours.push([]) }
}

fn Model.is_settled(self) -> Bool {
  @has_passed
    and @step <= @options.final_step
    and @tours.all(tour => F64(tour.size) * @step / F64(@rows.size) <= 0.04)
}

fn Model.is_even(self) -> Bool {
  total = @rows.sum(row => row.test_visits)
  @rows.all(row => {
    row.test_visits >= @options.min_visits
      and F64(row.test_visits) * @step >= 1.0
      and 100 * row.test_visits * @rows.size >= @options.evenness_percent * total
  })
}

// A bin is favored by as much as any other is more penalized.
fn log_weight(rows: [Row], color: Color) -> F64 {
  own = rows.first_where(row => row.color == color) else return 0.0
  var most = 0.0
  for row in rows { most = max(most, row.penalty - own.penalty) }
  most
}

data ModelRun { frozen_rows: List<Row>, at: Color, path: List<Color> = [], forced_moves: Int = 0 }

fn ModelRun.propose(edit self, color: Color, random: F64, log_ratio: F64) -> Bool {
  log_bias = log_weight(@frozen_rows, color) - log_weight(@frozen_rows, @at)
  is_accepted = random < (log_bias + log_ratio).exp()
  if is_accepted { @at = color }
  @path.push(@at)
  if log_ratio == F64.infinity() { @forced_moves += 1 }
  is_accepted
}

// A bin's natural share is in proportion to count * e^exponent.
data Amount { color: Color, count: Int, exponent: F64 }

// The model rounds differently, and loses a number that's almost too small for a float.
fn is_close(actual: F64, expected: F64) -> Bool {
  (actual - expected).abs() <= 1e-11 * expected + 1e-300
}

fn expect_estimates(estimates: Map<Color, Estimate>, amounts: [Amount]) {
  expect Set.of(estimates.keys()) == Set.of(amounts.map(amount => amount.color))
  for own in amounts {
    var total = 0.0
    for other in amounts {
      total += F64(other.count) * (other.exponent - own.exponent).exp()
    }

    share = F64(own.count) / total
    expect is_close(estimates[own.color].share, share)
    expect is_close(estimates[own.color].log_share.exp(), share)
  }
}

fn expect_weights(weights: Weights<Color>, rows: [Row]) {
  expect weights.log_weights == Map.of(rows, row => (row.color, log_weight(rows, row.color)))
  for color in Color.all {
    expect is_close(weights.sample_weight(color), 1.0 / log_weight(rows, color).exp())
  }
}

fn expect_tuner(tuner: Tuner<Color>, model: Model) {
  expect tuner.current() == model.rows[model.at].color and tuner.step() == model.step
  expect tuner.is_settled() == model.is_settled()
  expect tuner.proposals == model.proposals and tuner.forced_moves == model.forced_moves
  expect tuner.longest_tour() == model.tours.map(tour => tour.size).max()
  expect tuner.bins() == model.rows.map(row => row.color)
  for row in model.rows {
    expect tuner.penalty(row.color) == row.penalty
    expect tuner.visits(row.color) == row.visits
    expect tuner.test_visits(row.color) == row.test_visits
  }

  for color in Color.all.filter(color => not tuner.bins().has(color)) {
    expect tuner.penalty(color) is none
    expect tuner.visits(color) == 0 and tuner.test_visits(color) == 0
  }

  visited = model.rows.filter(row => row.visits > 0)
  amounts = visited.map(row => Amount { color: row.color, count: 1, exponent: row.penalty })
  expect_estimates(tuner.estimates(), amounts)
  expect_weights(tuner.freeze(), model.rows)
}

fn expect_run(run: FinalRun<Color>, model: ModelRun) {
  expect run.current() == model.at and run.proposals == model.path.size
  expect run.forced_moves == model.forced_moves
  amounts = Color.all.map(color => {
    count = model.path.count(visited => visited == color)
    Amount { color, count, exponent: -log_weight(model.frozen_rows, color) }
  })

  for amount in amounts { expect run.visits(amount.color) == amount.count }
  expect_estimates(run.estimates(), amounts.filter(amount => amount.count > 0))
  expect_weights(run.weights, model.frozen_rows)
}

table Ratio  | log: F64 {
  impossible | -F64.infinity()
  unlikely   | -1.5
  level      | 0.0
  likely     | 0.75
  huge       | F64.max_value()
  forced     | F64.infinity()
}

// A sweep proposes each known bin in turn, so that short runs pass the evenness test too. It's
// repeated, so that they settle. Tuning goes on beside the final run, and mustn't affect it.
type Action =
  | propose(Color, u8, Ratio)
  | add_bin(Color)
  | drop_bin(Color)
  | sweep(u8, u8)
  | start_run(Color)
  | propose_in_run(List<(Color, u8, Ratio)>)
  | reload_tuner
  | reload_run

type Few = Int where 0 <= it <= 3

fn propose_to_both(
  edit tuner: Tuner<Color>,
  edit model: Model,
  color: Color,
  draw: u8,
  ratio: Ratio,
) {
  random = F64(draw) / 256.0
  expect tuner.propose(color, random, ratio.log) == model.propose(color, random, ratio.log)
}

test "the tuner and its final runs agree with the model" (
  actions: List<Action>,
  percent: Percent,
  min_visits: Few,
) {
  options = Options { evenness_percent: percent, min_visits, final_step: 0.25 }
  var tuner = Tuner.new(Color.red, options)
  var model = Model { options, rows: [Row { color: :red, penalty: 0.0 }] }
  var run = FinalRun.new(tuner.freeze(), Color.red)
  var model_run = ModelRun { frozen_rows: model.rows, at: :red }
  for action in actions {
    match action {
      :propose(color, draw, ratio) => propose_to_both(edit tuner, edit model, color, draw, ratio)
      :sweep(draw, repeats) => for _ in 0..=repeats {
        for color in tuner.bins() { propose_to_both(edit tuner, edit model, color, draw, :level) }
      }
      :add_bin(color) => {
        tuner.add_bin(color)
        _ = model.discover(color)
      }
      :drop_bin(color) => expect tuner.drop_bin(color) == model.drop(color)
      :start_run(color) => {
        run = FinalRun.new(tuner.freeze(), color)
        model_run = ModelRun { frozen_rows: model.rows, at: color }
      }
      :propose_in_run(moves) => for (color, draw, ratio) in moves {
        random = F64(draw) / 256.0
        expect run.propose(color, random, ratio.log) == model_run.propose(color, random, ratio.log)
      }
      // The model never stops.
      :reload_tuner => tuner = Tuner<Color>.load(tuner.save())
      :reload_run => run = FinalRun<Color>.load(run.save())
    }

    expect_tuner(tuner, model)
    expect_run(run, model_run)
  }
}
