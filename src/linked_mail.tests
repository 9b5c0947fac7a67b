// Mail that's queued or on its way when a link is made or undone.
import tasks
import server/scenarios {
  Checkpoint, PeerResponse, TestClient, checkpoint, kill, set_peer, start, wait,
}
import ./scenes {
  cataloguer, deliveries, follow, join_as, librarian, link_names, send_record, subjects,
  undelivered, unlink_name, with_server,
}
import ./stand_in { to_stand_in, with_slow_stand_in }

with scenarios

const names: List<Text> = ["Pokemon", "Pokémon"]

// Ann has read volume 1 under both names.
data Twins { lee: TestClient, script: TestClient, since: Checkpoint }

fn Twins.new() -> Twins {
  ann = join_as("ann")
  for name in names { _ = follow(ann, name, "1") }
  Twins { lee: librarian(), script: cataloguer(), since: checkpoint() }
}

fn Twins.catalog(self, name: Str) { expect send_record(@script, name, name, "2").status() == 201 }
fn Twins.link(self) { expect link_names(@lee, names[0], names[1]).status() == 204 }
fn Twins.mail_count(self) -> Int { subjects(@since, "ann").size }

test "of the mails that two names queued before they were linked, one goes" {
  with_server(() => {
    twins = Twins()
    set_peer("smtp", :down)
    for name in names { twins.catalog(name) }
    twins.link()
    set_peer("smtp", :ok)
    wait(1h)
    expect twins.mail_count() == 1 and undelivered(twins.lee) == []
  })
}

test "a queued mail is canceled just if one under a linked name was sent or is unconfirmed" {
  with_server(() => {
    twins = Twins()
    (first, second) = each((0, 1), (1, 0))
    relay = each(PeerResponse.ok, :drop, :status(550))
    set_peer("smtp", relay)
    twins.catalog(names[first])
    wait(1m)
    set_peer("smtp", :down)
    twins.catalog(names[second])
    twins.link()

    since = checkpoint()
    set_peer("smtp", :ok)
    wait(1h)
    (mail_count, listed): (Int, List<Text>) = match relay {
      :ok => (0, [])
      :drop => (0, ["unconfirmed"])
      else => (1, ["failed"])
    }

    expect subjects(since, "ann").size == mail_count and deliveries(twins.lee) == listed
  })
}

test "once a link is undone, a queued mail counts only for its record's series" {
  with_server(() => {
    (ann, bo, lee, script) = (join_as("ann"), join_as("bo"), librarian(), cataloguer())
    _ = link_names(lee, "Pokemon", "Pokémon")
    _ = follow(bo, "Pokemon", "1")
    for name in names { _ = follow(ann, name, "1") }
    since = checkpoint()
    set_peer("smtp", :down)
    _ = send_record(script, "b1", "Pokémon", "2")
    expect deliveries(lee) == ["queued", "queued"]
    _ = unlink_name(lee, "Pokemon")
    set_peer("smtp", :ok)
    wait(1h)
    expect subjects(since, "ann").size == 1 and subjects(since, "bo") == []

    _ = send_record(script, "b2", "Pokemon", "2")
    wait(1m)
    expect subjects(since, "bo") == ["Now at the library: Pokemon, volume 2"]
  })
}

test "a link that's made at any step of a mail stops it from being the second" {
  set_time_limit(2m)
  with_slow_stand_in(1s, () => {
    twins = Twins()
    twins.catalog(names[0])
    wait(1m)
    start([to_stand_in])
    twins.catalog(names[1])

    // The last line leaves after six steps.
    wait(1s * each(0..6) + 500ms)
    twins.link()
    wait(10s)
    expect undelivered(twins.lee) == []
    wait(1h)
    expect twins.mail_count() == 1
  })
}

test "two records and a link that come together lead to one mail" {
  with_server(() => {
    twins = Twins()
    set_peer("smtp", :down)
    simulate(only: [], () => {
      _ = tasks.map_index(3, i => if i == 1 { twins.link() } else { twins.catalog(names[i / 2]) })
    })

    set_peer("smtp", :ok)
    wait(1h, jumps: 10)
    expect twins.mail_count() == 1 and undelivered(twins.lee) == []
  })
}

test "of two mails that set out together, one is canceled while the relay confirms the other" {
  with_server(() => {
    twins = Twins()
    set_peer("smtp", :down)
    for name in names { twins.catalog(name) }
    twins.link()

    // A queue whose tries have failed makes one at a time. After a start, both are due at once.
    kill()
    wait(1m)
    set_peer("smtp", :slow(10s))
    start([])
    wait(500ms)
    expect deliveries(twins.lee) == ["unconfirmed"]
    wait(1h)
    expect twins.mail_count() == 1 and undelivered(twins.lee) == []
  })
}

test "if the relay puts off the mail that another gave way to, that one still goes" {
  with_server(() => {
    twins = Twins()
    set_peer("smtp", :down)
    for name in names { twins.catalog(name) }
    twins.link()
    set_peer("smtp", :status(451))
    wait(10m)
    since = checkpoint()
    set_peer("smtp", :ok)
    wait(1h)
    expect subjects(since, "ann").size == 1 and undelivered(twins.lee) == []
  })
}

test "whatever fails, two mails under linked names become one, or one that's listed" {
  set_time_limit(5m)
  with_server(() => {
    twins = Twins()
    set_peer("smtp", :down)
    _ = tasks.map(names, name => twins.catalog(name))
    twins.link()
    simulate(() => {
      set_peer("smtp", :ok)
      wait(3s)
    })

    wait(1h, jumps: 10)
    if deliveries(twins.lee).is_empty() {
      expect twins.mail_count() == 1
    } else {
      expect deliveries(twins.lee) == ["unconfirmed"] and twins.mail_count() <= 1
    }
  })
}
