// Drafting a run, and uploading its recipients.
import json
import server/scenarios { kill, start }
import ../runs { Brief }
import ../samples { at }
import ./helpers/inputs { header, londoners, reminder_brief }
import ./helpers/replies { bad_request, notice_texts }
import ./helpers/setups { with_author, with_example_carrier }
import ./helpers/steps { draft, prepare, prepared }

test "an author drafts a run, rewrites it and discards it" with scenarios {
  with_author(ann => {
    run = draft(ann)
    expect ann.put(run, json.encode(Brief { ..samples.brief(), title: "March" })).status() == 200

    kill()
    start([])
    shown = ann.get(run)
    expect shown.text_at("status") == "draft" and shown.text_at("brief.title") == "March"
    expect shown.int_at("recipients") == 2 and shown.int_at("revision") == 3
    expect ann.delete(run).status() == 204
    expect ann.get(run).status() == 404
  })
}

test "a bad brief or file is refused, and the run stays as it was" with scenarios {
  with_author(ann => {
    (run, good) = (draft(ann), samples.brief())
    bad_briefs = [
      Brief { ..good, carrier: "nobody" },
      Brief { ..good, template: [] },
      Brief { ..good, deadline: good.starts_at + 59s },
      Brief { ..good, deadline: good.starts_at + 31 * 24h + 1m },
      Brief { ..good, starts_at: at("1969-12-31T23:00:00Z"), deadline: at("1970-01-01T01:00:00Z") },
    ]

    for brief in bad_briefs {
      expect ann.post("/runs", json.encode(brief)).status() == 400
      expect ann.put(run, json.encode(brief)).status() == 400
    }

    expect ann.put("{run}/recipients", header + "+447700900101,UTC", :text).status() == 400
    latin_1 = concat([header, "+447700900101,UTC,Zo", [0xeb], ",1,2"])
    expect ann.call_with_bytes("PUT", "{run}/recipients", latin_1).status() == 400
    expect ann.get(run).int_at("revision") == 2
  })
}

test "a brief has to name a carrier that exists" with scenarios {
  with_example_carrier(ann => {
    brief = Brief { ..reminder_brief(), carrier: "nobody" }
    expect bad_request(ann.post("/runs", json.encode(brief))) == "unknown_carrier"
  })
}

fn with_unused(headings: Str) -> Text {
  "phone,time_zone,amount,{headings}\n+12025550101,UTC,$1,a,b"
}

test "unused columns may have no heading, but not the same one, or one about quiet" with scenarios {
  with_example_carrier(ann => {
    run = draft(ann, with_unused(","), reminder_brief())
    expect ann.get(run).int_at("recipients") == 1

    cases = [("Address,Address", "bad_request"), ("Quiet From,Quiet Until", "unknown_column")]
    for (headings, code) in cases {
      expect bad_request(ann.put("{run}/recipients", with_unused(headings), :text)) == code
    }
  })
}

test "a long file is stored in pieces, and a short one replaces them all" with scenarios {
  with_author(ann => {
    run = prepared(ann, header + "+447700900101,UTC,{"€".repeat(200_000)},£1,5 March")
    expect ann.get("{run}/exceptions").text_at("items.0.reason") == "too_long"
    expect ann.put("{run}/recipients", londoners(1), :text).status() == 200
    summary = prepare(ann, run)
    expect summary.int_at("summary.quote.notices") == 1
      and summary.int_at("summary.exceptions") == 0
  })
}

// Each row is given as its note and its amount.
fn with_notes(rows: [Str]) -> Text {
  "phone,time_zone,note,amount"
    + List.filled_by(rows.size, at => "\n+1202555010{at + 1},UTC,{rows[at]}").join("")
}

test "a file with two stray quotes is refused, and the run stays as it was" with scenarios {
  (file, row) = each(
    (with_notes([`",$1`, "x,$900", `",$3`]), 2),
    (with_notes([`x,"`, "x,$900", `x,"`]), 2),
    (with_notes(["x,$1", "x,$900", "\"1 High St\nLeeds\",$3"]), 4),
  )

  with_example_carrier(ann => {
    run = draft(ann, with_notes(["x,$7"]), reminder_brief())
    shown = prepare(ann, run).body
    refusal = ann.put("{run}/recipients", file, :text)
    expect refusal.status() == 400 and refusal.text_at("message").starts_with("row {row} ")
    expect ann.get(run).body == shown
    expect prepare(ann, run).status() == 200
    expect notice_texts(ann, run) == ["Pay $7."]
  })
}

test "each line is a recipient, however it ends and whatever is quoted in it" with scenarios {
  (note, last_break, ending) = (each("x", `"say ""hi"", Bo"`), each("", "\n"), each("\n", "\r\n"))
  file = (with_notes(["x,$1", "{note},$900", "x,$3"]) + last_break).replace("\n", ending)
  with_example_carrier(ann => {
    run = draft(ann, file, reminder_brief())
    expect prepare(ann, run).int_at("recipients") == 3
    expect notice_texts(ann, run) == ["Pay $1.", "Pay $900.", "Pay $3."]
  })
}
