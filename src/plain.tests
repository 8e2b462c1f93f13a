// The plain version of the caller, which says exactly which ways are offered, and in what order. It
// lists every floor that the dancers can reach, and calls none of the program's code.
import ./book { Book }
import ./figure { Position }
import ./model
import ./question { Floor, Question }
import ./referee { Step, Way }

// `next` is a place in the list of floors.
data Option { figure: Size, beats: Size, next: Size }

type Route = List<Option>

// `end` is the count at which the way has to be home. Every figure fits strains of one beat.
data Music { strain: Int, end: Int }

const no_way = 1 << 40

pub type Atlas {
  pub readonly floors: List<Floor>,
  options: List<List<Option>>,
  distances: List<Int>,
  known_fits: Map<(Size, Int), Bool> = Map(),
  music: Music = Music { strain: 1, end: 0 },
}

// The start is floor 0.
pub fn Atlas.new(book: Book, taught: [Size], start: Floor) -> Atlas {
  var floors: List<Floor> = [start], places = Map.of_pairs([(start, 0)])
  var options = List<List<Option>>()
  while options.size < floors.size {
    var found = List<Option>()
    for figure in taught {
      after = model.step(book.figures[figure], floors[options.size]) else continue
      next = copy places.get_or_insert(after, floors.size)
      if next == floors.size { floors.push(after) }
      found.push(Option { figure, beats: book.figures[figure].beats, next })
    }

    options.push(found)
  }

  var distances = floors.map(floor => if floor.position == book.home { 0 } else { no_way })
  var is_settled = false
  while not is_settled {
    is_settled = true
    for floor in 0..floors.size {
      for option in options[floor] {
        if option.beats + distances[option.next] >= distances[floor] { continue }
        distances[floor] = option.beats + distances[option.next]
        is_settled = false
      }
    }
  }

  Atlas { floors, options, distances }
}

pub fn Atlas.fewest_beats(self, floor: Size) -> Int? {
  if @distances[floor] == no_way { none } else { @distances[floor] }
}

// `start` is the place of the question's floor, apart from its count and its strain.
pub fn Atlas.answer(edit self, start: Size, question: Question, count: Size) -> List<Way> {
  Question { floor, phrase, first } = question
  strain = floor.strain else return @ways(start, phrase, count, first)
  @ways_in_time(start, strain, floor.count, phrase, count, first)
}

// `first` is the figure that every way has to begin with, if one has been chosen.
fn Atlas.ways(edit self, start: Size, phrase: Size?, count: Size, first: Size?) -> List<Way> {
  var opening: Route = []
  if first is some(figure) {
    opening.push(@options[start].first_where(option => option.figure == figure) else return [])
  }

  routes = if phrase is some(beats) {
    @fillings(start, opening, beats, count)
  } else {
    @quickest(opening.last()?.next else start).map(route => opening + route)
  }

  routes.first_items(count).map(route => {
    route.map(option => Step { figure: option.figure, after: @floors[option.next].position })
  })
}

// Returns the ways that fit the music, for the phrase or else for the quickest length that has any.
fn Atlas.ways_in_time(
  edit self,
  start: Size,
  strain: Int,
  beats_gone: Int,
  phrase: Size?,
  count: Size,
  first: Size?,
) -> List<Way> {
  var found = List<Way>()
  @known_fits.clear()
  for beats in 0..=1024 {
    if (beats_gone + beats) % strain != 0 or beats != (phrase else beats) { continue }
    @music = Music { strain, end: beats_gone + beats }
    found = @ways(start, Size(beats), count, first)
    if not found.is_empty() { break }
  }

  @music = Music { strain: 1, end: 0 }
  @known_fits.clear()
  found
}

// Returns the options that fit the music, with so many beats left.
fn Atlas.in_time(self, floor: Size, left: Int) -> List<Option> {
  @options[floor].filter(option => model.is_in_time(@music.strain, @music.end - left, option.beats))
}

fn Atlas.quickest(self, start: Size) -> List<Route> {
  if @distances[start] == no_way { return [] }
  best = @descend(start)
  var detours = List<Route>(), floor = start
  for shared, chosen in best {
    for option in @options[floor] {
      if option == chosen or @distances[option.next] == no_way { continue }
      detours.push(@first_without_loop(start, best[..shared].list() + [option]) else continue)
    }

    floor = chosen.next
  }

  detours.sort_by(route => route.sum(option => Int(option.beats)))
  detours.insert(0, best)
  detours
}

fn Atlas.descend(self, start: Size) -> Route {
  var route: Route = [], floor = start
  while @distances[floor] > 0 {
    best = @options[floor].min_by(option => (option.beats + @distances[option.next], -option.beats))
      else panic("the floor has a way home")
    route.push(best)
    floor = best.next
  }

  route
}

// Tries each of the quickest ways on from the route, with the longer figure first at each step, and
// then the one that was taught first.
fn Atlas.first_without_loop(self, start: Size, route: Route) -> Route? {
  if @has_idle_loop(start, route) { return none }
  floor = route[route.size - 1].next
  if @distances[floor] == 0 { return route }
  for option in @options[floor].sorted_by(option => -option.beats) {
    if option.beats + @distances[option.next] != @distances[floor] { continue }
    if @first_without_loop(start, route + [option]) is some(whole) { return whole }
  }

  none
}

fn Atlas.has_idle_loop(self, start: Size, route: Route) -> Bool {
  var seen = Map.of_pairs([(@floors[start].position, @distances[start])])
  for option in route {
    position = @floors[option.next].position
    if seen.get(position) is some(earlier) and earlier <= @distances[option.next] { return true }
    seen[position] = @distances[option.next]
  }

  false
}

// The opening has the one option that a way may begin with, or is empty if any will do.
fn Atlas.fillings(edit self, start: Size, opening: Route, beats: Size, count: Size) -> List<Route> {
  if not opening.all(option => @in_time(start, beats).has(option)) { return [] }

  (next, rest) = (opening.last()?.next else start, beats - opening.sum(option => Int(option.beats)))
  var found = List<Route>()
  while found.size < count and @has_another(next, rest, opening, found) {
    var route: Route = [], floor = start, left: Int = beats
    var seen: List<Position> = [@floors[start].position]
    while left > 0 {
      open = @in_time(floor, left).filter(option => {
        (route + [option]).starts_with(opening)
          and @has_another(option.next, left - option.beats, route + [option], found)
      })

      chosen = open.min_by(option => {
        (
          route.count(earlier => earlier.figure == option.figure),
          seen.has(@floors[option.next].position),
          found.flatten().count(earlier => earlier.figure == option.figure),
        )
      }) else panic("there's another way")

      route.push(chosen)
      seen.push(@floors[chosen.next].position)
      (floor, left) = (chosen.next, left - chosen.beats)
    }

    found.push(route)
  }

  found
}

// Returns whether a route that has led to this floor can end in a way that hasn't been found.
fn Atlas.has_another(edit self, floor: Size, left: Int, route: Route, found: [Route]) -> Bool {
  if not found.any(earlier => earlier.starts_with(route)) { return @fits(floor, left) }
  @in_time(floor, left).any(option => {
    @has_another(option.next, left - option.beats, route + [option], found)
  })
}

fn Atlas.fits(edit self, floor: Size, beats: Int) -> Bool {
  if beats < @distances[floor] { return false }
  if beats == 0 { return true }
  if @known_fits.get((floor, beats)) is some(known) { return known }
  result = @in_time(floor, beats).any(option => @fits(option.next, beats - option.beats))
  @known_fits[(floor, beats)] = result
  result
}
