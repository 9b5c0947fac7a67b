// The cataloguing script's route, and the librarians' list of labels that couldn't be read.
import error
import json { Json }
import server/http { Request, Response, SignedIn, Staff }
import server/verbs { Verbs }
import ./arrivals { add_record }
import ./labels { Label, read_label }
import ./mailer { queue_mail }
import ./paging { Paging }
import ./series { SeriesName }
import ./state { Record, database }
import ./volumes { Span }

pub fn add_routes(edit router: http.Router<Text>) {
  // The only team is the cataloguers', and a member's session isn't accepted here.
  router.with(http.Options { caller_kinds: ["team_key"] }, group => {
    group.write("POST /records", post_record)
  })

  router.read("GET /records/flagged", list_flagged)
}

type RecordId = Text where 1 <= it.size <= 200, "must be 1 to 200 bytes"

data NewRecord is Json { id: RecordId, series: SeriesName, label: Label }

data RecordView {
  id: Text,
  series: Text,
  label: Text,
  is_flagged: Bool,
  volumes: Text?,
  half_volumes: Span?,
}

RecordView is Json { writes_null = true }

fn view(id: Str, record: Record) -> RecordView {
  RecordView {
    id,
    series: record.series,
    label: record.label,
    is_flagged: record.span is none,
    volumes: record.span?.text(),
    half_volumes: record.span,
  }
}

fn post_record(script: SignedIn<Text>, request: Request, new: NewRecord) -> Response {
  database.write(request, script, (state, tx) => {
    if state.records.get(new.id) is some(known) {
      if known.series == new.series and known.label == new.label {
        return http.json_of(200, view(new.id, known))
      }

      // A flagged record hasn't counted for anything, so it can be corrected.
      if known.span is not none { fail error.conflict(code: "already_catalogued") }
    }

    record = Record { series: new.series, label: new.label, span: read_label(new.label) }
    for key in add_record(edit state, new.id, record) { queue_mail(edit tx, key) }
    http.json_of(201, view(new.id, record))
  })
}

data RecordPage { records: List<RecordView>, next: Text? }
RecordPage is Json { writes_null = true }

fn list_flagged(_: Staff<Text>, request: Request, paging: Paging) -> RecordPage {
  database.read(request, state => {
    rows = state.records.all_by(it => it.flagged)
    page = rows.page(paging.from, paging.limit, (id, record) => view(id, record))
    RecordPage { records: page.items, next: page.next }
  })
}
