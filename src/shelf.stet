// What the library holds of one series, and which volume a reader needs next.
import ./volumes { Span, Volume, is_whole }

pub data Shelf { volumes: Set<Int> = Set() }

pub fn Shelf.holds(self, volume: Int) -> Bool { @volumes.has(volume) }

pub fn Shelf.add(edit self, span: Span) {
  claim every volume: Int {
    @holds(volume) == ((old self).holds(volume) or span.covers(volume))
  }

  for next in span.first..span.last + 1 {
    // So far, it has gained just the covered volumes that come before `next`.
    invariant every volume: Int {
      @holds(volume) == ((old self).holds(volume) or (span.covers(volume) and volume < next))
    }

    if span.covers(next) { @volumes.add(next) }
  }
}

// Every whole volume is taken to exist, but a half-volume only once the library holds it. Otherwise
// a reader would wait for a 3.5 that was never written.
pub fn Shelf.next_unread(self, last_read: Volume) -> Int {
  claim result > last_read
  claim result % 2 == 0 or @holds(result)

  // The reader is never sent past a volume that they could read first.
  claim every skipped in last_read + 1..result { skipped % 2 == 1 and not @holds(skipped) }

  following = last_read + 1
  if is_whole(following) or @holds(following) { following } else { following + 1 }
}
