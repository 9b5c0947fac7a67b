import ./labels { read_label }
import ./volumes { volume_text }

fn span_of(label: Str) -> Span {
  read_label(label) else panic("the test's label is unreadable")
}

fn shelf_of(labels: [Str]) -> Shelf {
  var shelf = Shelf {}
  for label in labels { shelf.add(span_of(label)) }
  shelf
}

fn next_after(last_read: Str, held: [Str]) -> Text {
  volume_text(shelf_of(held).next_unread(span_of(last_read).last))
}

expect shelf_of(["4-6"]).volumes.keys().map(volume_text) == ["4", "5", "6"]
expect shelf_of(["3.5-5.5"]).volumes.keys().map(volume_text) == ["3.5", "4", "5", "5.5"]

expect next_after("0", []) == "1" and next_after("0", ["0"]) == "1"
expect next_after("3", ["5"]) == "4"
expect next_after("7", ["8"]) == "8" and next_after("7", ["8", "7.5"]) == "7.5"
expect next_after("7.5", []) == "8"
expect next_after("4", ["Omnibus 4-6"]) == "5"
expect next_after("999.5", []) == "1000"
