import concurrency_check
import cores

const domain_count = 3

type Domain = Int where 0 <= it < domain_count
type Length = Int where 1 <= it <= 3000

// A worker adds a run that's split between two domains, or looks at the totals.
type Step = add(Side, Side) | look
type Steps = List<Step> where it.size <= 4

// `sound` may be the longer, since a piece that crosses the boundary goes whole to one side.
data Side { domain: Domain, length: Length, sound: Length, unmarked: Length }

// The model is each domain's length of sound pieces, total length, run count and length of unmarked
// pieces.
type Model = List<(Int, Int, Int, Int)>

fn look() -> Model {
  snapshot(domain_count).map(
    totals => (
      Int(totals.sound()),
      Int(totals.length),
      Int(totals.runs),
      Int(totals.unmarked_pieces),
    )
  )
}

// If both sides are in one domain, the run has just the lower one.
fn sides_of(upper: Side, lower: Side) -> List<Side> {
  if upper.domain == lower.domain { [lower] } else { [upper, lower] }
}

fn take_step(step: Step) -> Model {
  :add(upper, lower) = step else return look()
  var parts = Map<DomainId, Part>()
  for side in sides_of(upper, lower) {
    parts[side.domain] = Part {
      length: side.length,
      sound_pieces: side.sound,
      unmarked_pieces: side.unmarked,
    }
  }

  record(parts) catch _ { panic("these lengths are small") }
  []
}

fn as_seen(model: Model) -> Model {
  model.map(((sound, length, runs, unmarked)) => (min(sound, length), length, runs, unmarked))
}

fn fits(edit model: Model, call: concurrency_check.Call<Step, Model>) -> Bool {
  :add(upper, lower) = call.request else return call.result == as_seen(model)
  for side in sides_of(upper, lower) {
    (sound, length, runs, unmarked) = model[side.domain]
    model[side.domain] =
      (sound + side.sound, length + side.length, runs + 1, unmarked + side.unmarked)
  }

  true
}

// Runs each list of steps on its own core, and then looks at the final totals.
fn expect_sequential(workers: [Steps]) {
  with Ledger = new(domain_count) {
    timing = concurrency_check.Timing {}
    var histories = cores.map(
      workers,
      steps => steps.map(step => concurrency_check.call(step, timing, take_step)),
    )

    histories.push([concurrency_check.call(Step.look, timing, take_step)])
    calls = concurrency_check.merge(histories)
    expect calls.all(call => call.result is not none)
    expect concurrency_check.find_violation(List.filled(domain_count, (0, 0, 0, 0)), calls, fits)
      is none
  }
}

test "concurrent steps match some sequential order" (a: Steps, b: Steps, c: Steps) {
  expect_sequential([a, b, c])
}

test "nobody sees half of a split run, or loses another worker's" {
  granite = Side { domain: 0, length: 400, sound: 300, unmarked: 200 }
  fault = Side { domain: 1, length: 600, sound: 100, unmarked: 500 }
  simulate(only: [], () => expect_sequential([
    [:add(granite, fault)],
    [:add(fault, granite)],
    [:look, :look],
  ]))
}

test "a run that's too long for one domain changes neither" with Ledger = new(domain_count) {
  record(Map.of_pairs([(1, Part { length: Int.max_value() })]))
  expect record(Map.of_pairs([(0, Part { length: 5 }), (1, Part { length: 1 })])) fails TooLong {}
  expect look() == [(0, 0, 0, 0), (0, Int.max_value(), 1, 0), (0, 0, 0, 0)]
}
