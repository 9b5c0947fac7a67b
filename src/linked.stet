// What linked names add up to. Rows stay under the key of the name that they were given, and
// whatever treats linked names as one series reads them through here.
import ./shelf { Shelf }
import ./state { Follow, State }

pub fn main_key(state: State, name: Str) -> Text { state.links.get(name)?.main else name }

// Returns the keys of all the names of this name's series, with the main one first.
pub fn linked_keys(state: State, name: Str) -> List<Text> {
  claim every other: Text { result.has(other) == is_name_of(state, name, other) }

  main = main_key(state, name)
  others = state.links.all_with_key(it => it.main, main).keys()
  [main] + others
}

// Returns a main name as a link spells it, or none if it has no other names.
pub fn main_spelling(state: State, main: Str) -> Text? {
  state.links.all_with_key(it => it.main, main).first()?.value().series
}

// A main name needs no row but its links. So a list of series goes through the keys of some table,
// and these too. `in_table` is that table's first key from `from` on.
pub fn first_listed(state: State, from: Text, in_table: Text?) -> Text? {
  main = state.links.all_by(it => it.main).from(from).first()?.walk_key() else return in_table
  if in_table is some(key) and key < main { key } else { main }
}

pub fn is_catalogued(state: State, names: [Text]) -> Bool {
  names.any(name => state.records.count_by(it => it.series, name) > 0)
}

pub fn joint_shelf(state: State, names: [Text]) -> Shelf {
  claim every volume: Int {
    result.volumes.has(volume) == any name in names { is_on_shelf(state, name, volume) }
  }

  var joint = Shelf {}
  for name in names { joint.volumes.add_all(state.shelf(name).volumes) }
  joint
}

// Returns a patron's follow with the furthest mark, and the name that it's under.
pub fn furthest_follow(state: State, names: [Text], patron: Str) -> (Text, Follow)? {
  claim if result is some((name, follow)) {
    names.has(name) and state.follows.row((name, patron)) == follow
  }

  claim every name in names {
    if state.follows.row((name, patron)) is some(other) {
      result is some((_, follow)) and other.last_read <= follow.last_read
    }
  }

  follows = names.filter_map(name => (copy name, try state.follows.get((name, patron))))
  follows.max_by(((_, follow)) => follow.last_read)
}

// Returns each follower's furthest follow.
pub fn followers(state: State, names: [Text]) -> Map<Text, Follow> {
  claim every patron: Text {
    if result.get(patron) is some(follow) {
      any name in names { state.follows.row((name, patron)) == follow }
    }
  }

  claim every patron: Text {
    every name in names {
      if state.follows.row((name, patron)) is some(other) {
        result.get(patron) is some(follow) and other.last_read <= follow.last_read
      }
    }
  }

  var furthest = Map<Text, Follow>()
  for name in names { add_followers(edit furthest, state, name) }
  furthest
}

fn add_followers(edit furthest: Map<Text, Follow>, state: State, name: Str) {
  claim every patron: Text {
    furthest.get(patron) == further((old furthest).get(patron), state.follows.row((name, patron)))
  }

  rows = state.follows.all().under(name).to_list()
  for at, ((_, patron), follow) in rows {
    invariant every other: Text {
      furthest.get(other)
        == if rows[..at].any(row => row.0.1 == other) {
          further((old furthest).get(other), state.follows.row((name, other)))
        } else {
          (old furthest).get(other)
        }
    }

    if furthest.get(patron) is some(known) and known.last_read >= follow.last_read { continue }
    furthest[patron] = follow
  }
}

spec fn further(first: Follow?, second: Follow?) -> Follow? {
  if first is some(a) and second is some(b) and b.last_read > a.last_read {
    second
  } else {
    first else second
  }
}

// The rest are for claims, and share no code with the functions above.

// Whether `name` is the main name of `series`, or is linked to that.
pub spec fn is_name_of(state: State, series: Str, name: Str) -> Bool {
  main = state.links.row(series)?.main else series
  name == main or state.links.row(name)?.main == main
}

pub spec fn is_on_shelf(state: State, name: Str, volume: Int) -> Bool {
  state.shelves.row(name) is some(shelf) and shelf.volumes.has(volume)
}

pub spec fn is_held(state: State, series: Str, volume: Int) -> Bool {
  any name: Text {
    is_name_of(state, series, name) and is_on_shelf(state, name, volume)
  }
}

// Whether this is the patron's furthest mark under any of the series' names.
pub spec fn is_mark(state: State, series: Str, patron: Str, mark: Int) -> Bool {
  (any name: Text {
    is_name_of(state, series, name) and state.follows.row((name, patron))?.last_read == mark
  })
    and every name: Text {
      if is_name_of(state, series, name) and state.follows.row((name, patron)) is some(follow) {
        follow.last_read <= mark
      }
    }
}

pub spec fn has_record(state: State, series: Str) -> Bool {
  any name: Text {
    is_name_of(state, series, name) and state.records.count_by(it => it.series, name) > 0
  }
}

pub spec fn next_after(state: State, series: Str, mark: Int) -> Int {
  if mark % 2 == 1 or is_held(state, series, mark + 1) { mark + 1 } else { mark + 2 }
}
