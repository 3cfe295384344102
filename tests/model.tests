// Compares the tuner with a slow, plain version that shares none of its code.
import flatwalk { Options, Percent, Tuner }

type Color = red | green | blue | white
data Row { color: Color, penalty: F64, visits: Int = 0, test_visits: Int = 0 }

data Model {
  options: Options,
  rows: List<Row>,
  at: Int = 0,
  step: F64 = 1.0,
  has_passed: Bool = false,
  tours: List<List<Color>> = [[]],  // The last one is under way.
}

fn Model.discover(edit self, color: Color) -> Int {
  if @rows.find_where(row => row.color == color) is some(index) { return index }
  @rows.push(Row { color, penalty: @rows[@at].penalty })
  for edit row in @rows { row.test_visits = 0 }
  @has_passed = false
  @rows.size - 1
}

fn Model.propose(edit self, color: Color, random: F64, log_ratio: F64) -> Bool {
  var is_accepted = false
  if log_ratio != -F64.infinity() {
    to = @discover(color)
    is_accepted = random < (@rows[@at].penalty - @rows[to].penalty + log_ratio).exp()
    if is_accepted { @at = to }
  }

  @rows[@at].penalty += @step
  @rows[@at].visits += 1
  @rows[@at].test_visits += 1
  @extend_tour()
  if @is_even() {
    @step /= 2.0
    for edit row in @rows { row.test_visits = 0 }
    @has_passed = true
  }

  is_accepted
}

fn Model.extend_tour(edit self) {
  last = @tours.size - 1
  @tours[last].push(@rows[@at].color)
  if @rows.all(row => @tours[last].has(row.color)) { @tours.push([]) }
}

fn Model.is_settled(self) -> Bool {
  @has_passed
    and @step <= @options.final_step
    and @tours.all(tour => F64(tour.size) * @step / F64(@rows.size) <= 0.04)
}

fn Model.is_even(self) -> Bool {
  total = @rows.sum(row => row.test_visits)
  @rows.all(row => {
    row.test_visits >= @options.min_visits
      and F64(row.test_visits) * @step >= 1.0
      and 100 * row.test_visits * @rows.size >= @options.evenness_percent * total
  })
}

table Ratio  | log: F64 {
  impossible | -F64.infinity()
  unlikely   | -1.5
  level      | 0.0
  likely     | 0.75
  forced     | F64.infinity()
}

// A sweep proposes each known bin in turn, so that short runs pass the evenness test too. It's
// repeated, so that they settle.
type Action = propose(Color, u8, Ratio) | add_bin(Color) | sweep(u8, u8)
type Few = Int where 0 <= it <= 3

fn propose_to_both(
  edit tuner: Tuner<Color>,
  edit model: Model,
  color: Color,
  draw: u8,
  ratio: Ratio,
) {
  random = F64(draw) / 256.0
  expect tuner.propose(color, random, ratio.log) == model.propose(color, random, ratio.log)
}

test "the tuner agrees with the model" (actions: List<Action>, percent: Percent, min_visits: Few) {
  options = Options { evenness_percent: percent, min_visits, final_step: 0.25 }
  var tuner = Tuner.new(Color.red, options)
  var model = Model { options, rows: [Row { color: :red, penalty: 0.0 }] }
  for action in actions {
    match action {
      :propose(color, draw, ratio) => propose_to_both(edit tuner, edit model, color, draw, ratio)
      :sweep(draw, repeats) => for _ in 0..=repeats {
        for color in tuner.bins() { propose_to_both(edit tuner, edit model, color, draw, :level) }
      }
      :add_bin(color) => {
        tuner.add_bin(color)
        _ = model.discover(color)
      }
    }

    expect tuner.current() == model.rows[model.at].color and tuner.step() == model.step
    expect tuner.is_settled() == model.is_settled()
    expect tuner.longest_tour() == model.tours.map(tour => tour.size).max()
    expect tuner.bins() == model.rows.map(row => row.color)
    for row in model.rows {
      expect tuner.penalty(row.color) == row.penalty
      expect tuner.visits(row.color) == row.visits
      expect tuner.test_visits(row.color) == row.test_visits
    }
  }
}
