// Compares the numbering and the doubts with a slow model, which goes a line at a time.
import ./alignment { Clash }
import ./doubts
import ./numbers { Number }
import ./sides { Both, Side }

// A line of one fragment. Part 0 has the true numbers.
data Item { side: Side, at: Size, part: Size, value: Int }

// `lower` is that many lines below `upper`. They're indexes of items.
data Link { upper: Size, lower: Size, lines_down: Int }

data Model { items: List<Item>, pairs: List<Link> }

// Returns the number of each line that can be counted from `start`, or none if two counts differ.
fn Model.count_from(self, start: Size) -> Map<Size, Int>? {
  var links = copy @pairs
  for upper, a in @items {
    for lower, b in @items {
      if a.part == b.part and (a.side == b.side or a.part == 0) {
        links.push(Link { upper, lower, lines_down: b.value - a.value })
      }
    }
  }

  var found = Map.of_pairs([(start, @items[start].value)]), size = 0
  while size < found.size {
    size = found.size
    for link in links {
      for (from, to, step) in [
        (link.upper, link.lower, link.lines_down),
        (link.lower, link.upper, -link.lines_down),
      ] {
        value = step + (found.get(from) else continue)
        if found.get_or_insert(to, value) != value { return none }
      }
    }
  }

  found
}

// The lines that can be counted from each other, in the order of the items, with their numbers.
data Group { members: List<(Item, Int)>, is_true: Bool, has_pair: Bool }

// Returns none if the join has to be refused.
fn Model.groups(self) -> List<Group>? {
  for a in @pairs {
    for b in @pairs {
      if @items[a.upper].part < @items[b.upper].part
          and @items[b.lower].part < @items[a.lower].part {
        return none
      }
    }
  }

  var groups = List<Group>(), seen = Set<Size>()
  for start in List.filled_by(@items.size, at => at).sorted_by(at => @items[at].part) {
    if seen.has(start) { continue }
    counted = try @count_from(start)
    seen.extend(counted.keys())
    is_true = @items[start].part == 0
    shift = if is_true { 0 } else { 1 - (try counted.values().min()) }
    members = counted.entry_list()
      .sorted_by(entry => entry.key)
      .map(entry => (@items[entry.key], entry.value + shift))
    for i, (item, value) in members {
      if value < 1 or members[..i].any(((above, its)) => above.side == item.side and its >= value) {
        return none
      }
    }

    groups.push(Group { members, is_true, has_pair: @pairs.any(pair => counted.has(pair.upper)) })
  }

  groups
}

fn Group.on(self, side: Side) -> List<(Item, Int)> {
  @members.filter(((item, _)) => item.side == side)
}

fn Group.first_item(self) -> Item { @members[0].0 }

fn Group.starts_above(self, item: Item) -> Bool {
  @is_true or @on(item.side).any(((other, _)) => other.at < item.at)
}

fn Group.ends_below(self, item: Item) -> Bool {
  @on(item.side).any(((other, _)) => other.at > item.at)
}

fn Group.is_block(self) -> Bool { @is_true or @has_pair }

// Returns the line, if just one fragment has the group's first line, or its last.
fn Group.lone_line(self, is_last: Bool) -> Item? {
  values = @members.map(((_, value)) => value)
  wanted = try if is_last { values.max() } else { values.min() }
  [(item, _)] = @members.filter(((_, value)) => value == wanted) else return none
  item
}

// Each block is followed by the parts inside it, and then by those above the next block.
fn in_order(groups: [Group]) -> List<Group> {
  var blocks = groups
    .filter(group => group.is_block())
    .sorted_by(group => (not group.is_true, group.first_item().at))
  if not blocks.any(block => block.is_true) {
    blocks.insert(0, Group { members: [], is_true: true, has_pair: false })
  }

  loose = groups
    .filter(group => not group.is_block())
    .sorted_by(group => (Int(group.first_item().side), group.first_item().at))
  var ordered = List<Group>()
  for at, block in blocks {
    own = loose.filter(
      part => blocks.find_last_where(other => other.starts_above(part.first_item())) == at
    )
    ordered.push(block)
    ordered.append(own.filter(part => block.ends_below(part.first_item())))
    ordered.append(own.filter(part => not block.ends_below(part.first_item())))
  }

  ordered
}

fn is_inside(ordered: [Group], part: Group) -> Bool {
  not part.is_block()
    and ordered.any(
      block => block.starts_above(part.first_item()) and block.ends_below(part.first_item())
    )
}

// Returns true if the other fragment has lines in the gap of the part that starts with `item`.
fn is_reached(ordered: [Group], primes: Size, item: Item) -> Bool {
  has_pairs = ordered.any(group => group.has_pair)
  for other_primes, group in ordered {
    if is_inside(ordered, group) or (primes == 0 and other_primes == 0) { continue }
    for (_, value) in group.on(item.side.other()) {
      // A line of the part's own fragment keeps the two apart, if a pair has placed it.
      var is_apart = false
      for own_primes, own in ordered {
        if not own.has_pair and (has_pairs or not own.is_true) { continue }
        for (_, own_value) in own.on(item.side) {
          ours = (own_primes, own_value)
          theirs = (other_primes, value)
          if (own_primes < primes and theirs <= ours) or (own_primes > primes and ours <= theirs) {
            is_apart = true
          }
        }
      }

      if not is_apart { return true }
    }
  }

  false
}

fn flagged(ordered: [Group]) -> List<Item> {
  var found = List<Item>()
  paired = ordered.filter(group => group.has_pair)
  for at in 1..paired.size {
    if paired[at - 1].lone_line(true) is some(last)
        and paired[at].lone_line(false) is some(first)
        and last.side != first.side {
      found.push(first)
    }
  }

  for primes, group in ordered {
    if group.has_pair or (group.is_true and paired.is_empty()) { continue }
    for side in Side.all {
      (item, _) = group.on(side).first() else continue
      if is_inside(ordered, group) or is_reached(ordered, primes, item) { found.push(item) }
    }
  }

  found
}

type Step = next_line | skips_a_line | new_part
type Steps = List<Step> where 1 <= it.size <= 7
type LinesDown = Int where -1 <= it <= 1
type DrawnPairs = List<(Both<u8>, LinesDown)> where it.size <= 5

fn positions_of(steps: [Step]) -> List<Number> {
  var positions = List<Number>(), last = Number { value: 0 }
  for step in steps {
    last = match step {
      :next_line => Number { ..last, value: last.value + 1 }
      :skips_a_line => Number { ..last, value: last.value + 2 }
      :new_part => Number { primes: last.primes + 1, value: 1 }
    }

    positions.push(last)
  }

  positions
}

// Returns false if the pairs are refused.
fn compare(positions: Both<List<Number>>, model: Model) -> Bool {
  pairs = model.pairs.map(pair => {
    (first, second) = (model.items[pair.upper], model.items[pair.lower])
    Both {
      first: Number { primes: first.part, value: first.value + pair.lines_down },
      second: Number { primes: second.part, value: second.value },
    }
  })

  new = alignment.renumber(positions, pairs) catch Clash(_) {
    expect model.groups() is none
    return false
  }

  ordered = in_order(model.groups() else panic("the model refuses these pairs"))
  for primes, group in ordered {
    for (item, value) in group.members {
      expect new.on(item.side)[item.at] == Number { primes, value }
    }
  }

  for side in Side.all {
    expect doubts.starts(side, positions, pairs, new).keys()
      == flagged(ordered).filter(item => item.side == side).map(item => Int(item.at)).sorted()
  }

  true
}

test "any pairs are refused, or numbered and flagged, as the model says" (
  steps: Both<Steps>,
  drawn: DrawnPairs,
) {
  positions = Both { first: positions_of(steps.first), second: positions_of(steps.second) }
  var model = Model { items: [], pairs: [] }
  for side in Side.all {
    for at, position in positions.on(side) {
      model.items.push(Item { side, at, part: position.primes, value: position.value })
    }
  }

  expect compare(positions, model)

  // A pair that's refused is dropped, so that several which hold together are tried too.
  for (picks, lines_down) in drawn {
    upper = Int(picks.first) % steps.first.size
    lower = steps.first.size + Int(picks.second) % steps.second.size
    model.pairs.push(Link { upper, lower, lines_down })
    if not compare(positions, model) { _ = model.pairs.pop() }
  }
}
