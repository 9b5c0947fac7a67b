// What linked names add up to. Rows stay under the key of the name that they were given, and
// whatever treats linked names as one series reads them through here.
import ./shelf { Shelf }
import ./state { Follow, State }

pub fn main_key(state: State, name: Str) -> Text { state.links.get(name)?.main else name }

// Returns the keys of all the names of this name's series, with the main one first.
pub fn linked_keys(state: State, name: Str) -> List<Text> {
  main = main_key(state, name)
  others = state.links.all_with_key(it => it.main, main).keys()
  [main] + others
}

// Returns a main name as a link spells it, or none if it has no other names.
pub fn main_spelling(state: State, main: Str) -> Text? {
  state.links.all_with_key(it => it.main, main).first()?.value().series
}

// A main name needs no row but its links. So a list of series goes through the keys of some table,
// and these too. `in_table` is that table's first key from `from` on.
pub fn first_listed(state: State, from: Text, in_table: Text?) -> Text? {
  main = state.links.all_by(it => it.main).from(from).first()?.walk_key() else return in_table
  if in_table is some(key) and key < main { key } else { main }
}

pub fn is_catalogued(state: State, names: [Text]) -> Bool {
  names.any(name => state.records.count_by(it => it.series, name) > 0)
}

pub fn joint_shelf(state: State, names: [Text]) -> Shelf {
  var joint = state.shelf(names.first() else return Shelf {})
  for name in names[1..] { joint.volumes.add_all(state.shelf(name).volumes) }
  joint
}

// Returns a patron's follow with the furthest mark, and the name that it's under.
pub fn furthest_follow(state: State, names: [Text], patron: Str) -> (Text, Follow)? {
  follows = names.filter_map(name => (copy name, try state.follows.get((name, patron))))
  follows.max_by(((_, follow)) => follow.last_read)
}

// Returns each follower's furthest follow.
pub fn followers(state: State, names: [Text]) -> Map<Text, Follow> {
  var furthest = Map<Text, Follow>()
  for name in names {
    for ((_, patron), follow) in state.follows.all().under(name).to_list() {
      if furthest.get(patron) is some(other) and other.last_read >= follow.last_read { continue }
      furthest[patron] = follow
    }
  }

  furthest
}
