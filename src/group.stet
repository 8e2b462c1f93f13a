// The shuffles that some given ones can make, each at a known cost, kept in Sims's table. It may
// miss some, but every shuffle that it lists can be made.
import ./picture { dancer_count }
import ./rank { Packed, identity, item, shuffled }

pub data Element { shuffle: Packed, cost: Int }

// levels[i][j] takes spot j to spot i, and leaves the spots before i alone. One element from each
// level, in order, makes a shuffle, and each choice makes a different one.
pub type Subgroup { levels: [[Element?; dancer_count]; dancer_count] }

pub fn Subgroup.new() -> Subgroup {
  var levels: [[Element?; dancer_count]; dancer_count] = [[none; dancer_count]; dancer_count]
  for spot in 0..dancer_count { levels[spot][spot] = Element { shuffle: identity, cost: 0 } }
  Subgroup { levels }
}

// Offers the element to each level in turn, and then puts that level's spot right for the next.
pub fn Subgroup.add(edit self, given: Element) {
  var element = given
  for spot, edit level in @levels {
    edit entry = level[item(rank.inverse(element.shuffle), spot)]
    if element.cost < (entry?.cost else Int.max_value()) { entry = element }
    element = element.then(level[item(element.shuffle, spot)] else return)
  }
}

// Adds the products of the table's own elements, for as long as that finds more shuffles.
pub fn Subgroup.add_products(edit self) {
  var old_size = 0
  while old_size < @size() < rank.rank_count {
    old_size = @size()
    elements = @levels.flat_map(level => present(level)).filter(element => element.cost > 0)
    for first in elements {
      for second in elements { @add(first.then(second)) }
    }
  }
}

pub fn Subgroup.size(self) -> Int {
  var size = 1
  for level in @levels { size *= level.count(entry => entry is not none) }
  size
}

pub fn Subgroup.highest_cost(self) -> Int {
  @levels.sum(level => {
    present(level).map(element => element.cost).max() else panic("each level has the identity")
  })
}

pub fn Subgroup.shuffles(self) -> List<Packed> {
  var shuffles: List<Packed> = [identity]
  for level in @levels {
    shuffles = present(level).flat_map(next => shuffles.map(first => shuffled(first, next.shuffle)))
  }

  shuffles
}

fn present(level: [Element?]) -> List<Element> { level.filter_map(entry => entry) }

fn Element.then(self, next: Element) -> Element {
  Element { shuffle: shuffled(@shuffle, next.shuffle), cost: @cost + next.cost }
}
