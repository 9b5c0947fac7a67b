// The cataloguing script's route, and the librarians' list of labels that couldn't be read.
import error
import json { Json }
import server/http { Request, Response, SignedIn, Staff }
import server/saved_state { Tx }
import server/verbs { Verbs }
import ./arrivals { add_record }
import ./labels { Label, read_label }
import ./mail_queue { queue_mail }
import ./paging { Paging }
import ./series { NewName }
import ./state { NoticeKey, Record, State, database }
import ./volumes { Span }

pub fn add_routes(edit router: http.Router<Text>) {
  // The only team is the cataloguers', and a member's session isn't accepted here. The limits leave
  // room for 50,000 patrons' notices, which are all saved with their record.
  options = http.Options { caller_kinds: ["team_key"], cpu: 20s, memory: 2 << 30 }
  router.with(options, group => group.write("POST /records", post_record))

  router.read("GET /records/flagged", list_flagged)
}

type RecordId = Text where 1 <= it.size <= 200, "must be 1 to 200 bytes"

data NewRecord is Json { id: RecordId, series: NewName, label: Label }

data RecordView {
  id: Text,
  series: Text,
  label: Text,
  is_flagged: Bool,
  volumes: Text?,
  half_volumes: Span?,
}

RecordView is Json { writes_null = true }

fn view(id: Str, record: Record) -> RecordView {
  RecordView {
    id,
    series: record.series,
    label: record.label,
    is_flagged: record.span is none,
    volumes: record.span?.text(),
    half_volumes: record.span,
  }
}

fn post_record(script: SignedIn<Text>, request: Request, new: NewRecord) -> Response {
  database.write(request, script, (state, tx) => {
    claim fails == accept failed _
    claim accept called

    (record, is_new) = accept(edit state, edit tx, new)
    http.json_of(if is_new { 201 } else { 200 }, view(new.id, record))
  })
}

// Returns the record as it's now stored, and whether it's new.
fn accept(edit state: State, edit tx: Tx, new: NewRecord) -> (Record, Bool) {
  // It's refused only if it would change a readable record. Otherwise it's stored as it was sent.
  claim fails
    == ((old state).records.row(new.id) is some(known)
      and known.span is not none
      and (known.series != new.series or known.label != new.label))
  claim if succeeds {
    state.records.row(new.id) == result.0
      and result.0.series == new.series
      and result.0.label == new.label
  }

  // A mail is queued for each notice that it adds to the queue, and for no other.
  claim if succeeds {
    every key: NoticeKey {
      (any queue_mail(_, queued) returned _ { queued == key })
        == (state.notices.row(key)?.delivery == :queued and (old state).notices.row(key) is none)
    }
  }

  if state.records.get(new.id) is some(known) {
    if known.series == new.series and known.label == new.label { return (known, false) }

    // A flagged record hasn't counted for anything, so it can be corrected.
    if known.span is not none { fail error.conflict(code: "already_catalogued") }
  }

  record = Record { series: new.series, label: new.label, span: read_label(new.label) }
  due = add_record(edit state, new.id, record)
  if state.is_catching_up { return (record, true) }
  for at, key in due {
    invariant every other: NoticeKey {
      (any queue_mail(_, queued) returned _ { queued == other }) == due[..at].has(other)
    }

    queue_mail(edit tx, key)
  }

  (record, true)
}

data RecordPage { records: List<RecordView>, next: Text? }
RecordPage is Json { writes_null = true }

fn list_flagged(_: Staff<Text>, request: Request, paging: Paging) -> RecordPage {
  database.read(request, state => {
    rows = state.records.all_by(it => it.flagged)
    page = rows.page(paging.from, paging.limit, (id, record) => view(id, record))
    RecordPage { records: page.items, next: page.next }
  })
}
