// Runs buses over random routes on a grid of streets, with loops, turns in the road and roads that
// are used both ways. The timetables are true ones, rounded to the minute.
import ./samples { Sample }

table Heading | x: Int | y: Int {
  east        | 1      | 0
  north       | 0      | 1
  west        | -1     | 0
  south       | 0      | -1
}

// The bus drives one block, taking `delay` seconds more than it would at the limit. At the corner
// that it comes to, `service` says what each of the two trips does.
type Delay = Int where 0 <= it <= 120
type Service = timed | timed_with_wait | untimed | passed
data Block { heading: Heading, delay: Delay, service: [Service; 2] }
type Blocks = List<Block> where 1 <= it.size <= 14

// A `shift` of 0 rounds times down, and 59 rounds them up. If `shares_stops`, a corner has one stop
// for all the times that the route comes by.
type Shift = Int where 0 <= it < 60
data Route { blocks: Blocks, shift: Shift, shares_stops: Bool }

// At the tests' limit of 60 km/h, a block takes a minute.
const block_meters = 1000

fn Route.corners(self) -> List<(Int, Int)> {
  var corners: List<(Int, Int)> = [(0, 0)]
  for index, block in @blocks {
    (east, north) = corners[index]
    corners.push((east + block.heading.x * block_meters, north + block.heading.y * block_meters))
  }

  corners
}

// The number of the stop at the route's `index`th corner.
fn Route.stop_at(self, index: Int) -> Int {
  corners = @corners()
  if @shares_stops { corners.find(corners[index]) else panic("it's there") } else { index }
}

// The trips start just before midnight, and write the times after it as 0:01 and so on.
fn Route.published(self, seconds: Int) -> Text {
  minutes = (23 * 60 + 55 + (seconds + @shift) / 60) % (24 * 60)
  "{minutes / 60}:{(minutes % 60).zero_pad(2)}"
}

fn Route.calls(self, trip: Int) -> Text {
  var calls = "s0@{@published(0)}", seconds = 0
  for index, block in @blocks {
    seconds += 60 + block.delay
    (stop, arrival) = ("s{@stop_at(index + 1)}", @published(seconds))
    match if index == @blocks.size - 1 { Service.timed } else { block.service[trip] } {
      :timed => calls.add(" {stop}@{arrival}")
      :timed_with_wait => {
        seconds += 45
        calls.add(" {stop}@{arrival}-{@published(seconds)}")
      }
      :untimed => calls.add(" {stop}")
      :passed => {}
    }
  }

  calls
}

// Stop `n` is at `spots[n]`. Both trips follow the line, and the first is also run without it.
fn Route.sample(self, spots: [(Int, Int)]) -> Sample {
  var sample = Sample.new()
  for n, (east, north) in spots { sample.stop("s{n}", east, north) }
  sample.shape("S", @corners())
  for trip in 0..2 { sample.trip("drawn {trip}", @calls(trip), shape: "S") }
  sample.trip("undrawn", @calls(0))
  sample
}

test "a route that a bus really ran has no findings" (route: Route) {
  expect route.sample(route.corners()).report().is_empty()
}

// A stop is moved to `share` percent of the way along one of the route's blocks, and then `aside`
// meters to the northeast.
type Percent = Int where 0 <= it <= 100
type Aside = Int where 0 <= it <= 150
data Move { stop: u8, block: u8, share: Percent, aside: Aside? }

// Returns the number of the stop that was moved.
fn Route.move_stop(self, edit spots: List<(Int, Int)>, move: Move) -> Int {
  moved = @stop_at(Int(move.stop) % spots.size)
  block = Int(move.block) % @blocks.size
  (start, heading) = (@corners()[block], @blocks[block].heading)
  (along, aside) = (block_meters * move.share / 100, move.aside else 0)
  spots[moved] = (start.0 + heading.x * along + aside, start.1 + heading.y * along + aside)
  moved
}

fn check_moved_stop(route: Route, move: Move) {
  var spots = route.corners()
  moved = route.move_stop(edit spots, move)
  sample = route.sample(spots)
  stretches = sample.findings().stretches
  expect stretches.size <= 1
  for stretch in stretches {
    expect stretch.faults.all(fault => fault.stops.any(stop => Int(stop) == moved))
    expect sample.names("s{moved}")
  }
}

test "a misplaced stop is in every fault, so it makes one finding, which names it" (
  route: Route,
  move: Move,
) {
  check_moved_stop(route, move)
}

test "so is one that's called at twice, on a street that the route goes up and down" {
  headings = [Heading.east, :east, :west, :west, :east, :west, :east, :east, :east]
  blocks = headings.map(heading => Block { heading, delay: 0, service: [:timed, :timed] })
  check_moved_stop(
    Route { blocks, shift: 0, shares_stops: true },
    Move { stop: 8, block: 0, share: 0, aside: none },
  )
}

// Random routes hardly ever repeat a lap, and a stop that's misplaced on one is wrong on each.
test "so is any stop on a route that goes round and round, whichever stops its trips pass by" {
  lap: List<Heading> = [:east, :north, :west, :south]
  (laps, passed) = (each(2, 3), each(0..16))
  blocks = List.filled_by(laps * 4, index => Block {
    heading: lap[index % 4],
    delay: 0,
    service: [:timed, if (passed >> (index % 4)) % 2 == 1 { :passed } else { :timed }],
  })

  for stop in 0..4 {
    for block in 0..4 {
      move = Move { stop: u8(stop), block: u8(block), share: 50, aside: none }
      check_moved_stop(Route { blocks, shift: 0, shares_stops: true }, move)
    }
  }
}

test "however many stops are misplaced, each stop that could be behind a fault is named" (
  route: Route,
  moves: [Move; 3],
) {
  var spots = route.corners()
  for move in moves { _ = route.move_stop(edit spots, move) }

  sample = route.sample(spots)
  faults = sample.findings().stretches.flat_map(stretch => copy stretch.faults)
  for stop in Set.of(faults.flat_map(fault => copy fault.stops)) {
    expect sample.names("s{Int(stop)}")
  }
}
