import ./labels { read_label }
import ./state { Follow }
import ./volumes { Span, volume_text }

// Catalogues the labels in order, and returns the volumes that a patron at `last_read` is told of.
fn told(last_read: Str, labels: [Str]) -> List<Text> {
  var state = State(), volumes = List<Text>()
  mark = read_label(last_read) else panic("the test's label is unreadable")
  state.follows.put(("saga", "ann"), Follow { series: "Saga", last_read: mark.last })
  state.follows.put(("saga 2", "ann"), Follow { series: "Saga 2", last_read: mark.last })
  for at, label in labels {
    record = Record { series: "SAGA", label, span: read_label(label) }
    for key in add_record(edit state, "{at}", record) { volumes.push(volume_text(key.2)) }
  }

  volumes
}

test "the next volume is told of, alone or in an omnibus" {
  expect told("3", [each("Vol. 4", "Book IV", "Omnibus 4–6", "Omnibus 1-6")]) == ["4"]
  expect told("0", ["1"]) == ["1"]
}

test "a reprint is told of to nobody" {
  expect told("3", ["4", "Book IV", "Omnibus 4-6"]) == ["4"]
  expect told("3", ["Omnibus 4-6", "4"]) == ["4"]
}

test "earlier, later and unreadable volumes are told of to nobody" {
  expect told("3", ["2", "3", "2.5", "4.5", "5", "Omnibus 5-7", "Omnibus 4", "4?"]) == []
  expect told("3", ["5", "4"]) == ["4"]
}

test "a half-volume is next only if there is one" {
  expect told("7", ["7.5", "8"]) == ["7.5"]
  expect told("7", ["8", "7.5"]) == ["8", "7.5"]
  expect told("7.5", ["7.5", "8"]) == ["8"]
  expect told("4", ["Omnibus 4-6", "4.5"]) == ["5", "4.5"]
}

type Small = Int where 0 <= it <= 9
type Reader = ann | bo
type Step = catalog(Small, Small) | mark(Reader, Small) | unfollow(Reader)

// The model keeps every book, and shares no code with the server.
fn is_in(books: [(Int, Int)], volume: Int) -> Bool {
  books.any(((first, last)) => {
    if volume % 2 == 0 { first <= volume <= last } else { volume == first or volume == last }
  })
}

test "notices match a plain model, and none is repeated" (steps: List<Step>) {
  var state = State(), books = List<(Int, Int)>(), marks = Map<Text, Int>()
  var all_told = Set<NoticeKey>()
  for at, step in steps {
    match step {
      :mark(reader, last_read) => {
        marks[reader.name] = last_read
        state.follows.put(("saga", reader.name), Follow { series: "Saga", last_read })
      }
      :unfollow(reader) => {
        _ = marks.swap_remove(reader.name)
        state.follows.remove(("saga", reader.name))
      }
      :catalog(a, b) => {
        book = (Int(min(a, b)), Int(max(a, b)))
        var expected = List<NoticeKey>()
        for patron, last_read in marks {
          var next = last_read + 1
          while next % 2 == 1 and not is_in(books, next) and not is_in([book], next) { next += 1 }
          if is_in([book], next) and not is_in(books, next) {
            expected.push((patron, "saga", next))
          }
        }

        books.push(book)
        record = Record { series: "Saga", label: "", span: Span { first: book.0, last: book.1 } }
        expect add_record(edit state, "{at}", record).sorted() == expected.sorted()
        for key in expected { expect all_told.add(key) }
      }
    }
  }

  expect state.notices.all().keys() == all_told.keys().sorted()
}
