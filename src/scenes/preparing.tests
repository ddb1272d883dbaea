// Preparing a run, and inspecting its plan.
import json
import tasks
import server/scenarios { wait }
import ../exceptions { Exception }
import ../runs { Brief }
import ../samples { at }
import ../templates { Part }
import ./helpers/inputs { londoners, reminder_brief, reminder_file, rows_in, two_recipients }
import ./helpers/replies { all_items, created, notice_id, notice_texts, tally, windows_or_reasons }
import ./helpers/setups { hire, with_author, with_example_carrier }
import ./helpers/steps { draft, prepare }

test "a reviewer inspects a prepared run's cost, notices and exceptions" with scenarios {
  with_author(ann => {
    rita = hire("rita", "reviewer")
    run = draft(
      ann,
      two_recipients + "+12135550101,America/Los_Angeles,Bo,$1,5 March\n0,UTC,Cy,$1,5 March",
    )
    expect rita.get("{run}/notices").text_at("error") == "not_prepared"
    expect prepare(rita, run).status() == 403
    expect prepare(ann, run).text_at("status") == "prepared"

    shown = rita.get(run)
    expect shown.json_at("summary.quote") == `{"notices":2,"segments":2,"cost":0.015500}`
    expect shown.int_at("summary.exceptions") == 2 and shown.int_at("summary.missing_deadline") == 1
    expect rita.get("{run}/notices").json_at("items.1")
      == `{"id":"`
        + notice_id(run, 3)
        + `","row":3,"phone":"+12025550101","send_at":"2027-03-01T13:00:00.000Z",`
        + `"send_before":"2027-03-01T14:00:00.000Z","character_set":"UCS-2","forced_by":"ë",`
        + `"shortened":true,`
        + `"segments":["Zoë: $1,200.00 is due on 5 March. Thank you for banking with us."],`
        + `"cost":0.008000}`

    expect rita.get("{run}/exceptions").text_at("items.1.reason") == "invalid_phone"
    expect rita.get("{run}/exceptions?missing_deadline=true").json_at("items")
      == `[{"row":4,"phone":"+12135550101","reason":"quiet_until_deadline"}]`
  })
}

test "a run has just its whole minutes, and its late rows are listed apart" with scenarios {
  with_example_carrier(ann => {
    brief = Brief {
      ..reminder_brief(),
      starts_at: at("2035-03-01T14:00:30Z"),
      deadline: at("2035-03-01T14:30:59Z"),
    }

    run = draft(ann, reminder_file(rows_in("UTC", 2_500) + ["555,UTC,,,$1"]), brief)
    expect prepare(ann, run).json_at("summary.quote")
      == `{"notices":2416,"segments":2416,"cost":18.120000}`
    expect tally(ann, run)
      == ["2416 14:01-14:30", "84 no_capacity_before_deadline", "1 invalid_phone"]
    expect all_items<Exception>(ann, "{run}/exceptions", "&missing_deadline=true").size == 84
    expect ann.get("{run}/exceptions?missing_deadline=false").json_at("items")
      == `[{"row":2502,"phone":"555","reason":"invalid_phone"}]`
  })
}

test "pages cover a long list once, and a new plan replaces all of the old one" with scenarios {
  with_author(ann => {
    run = draft(ann, londoners(1_108))
    expect prepare(ann, run).int_at("summary.missing_deadline") == 1_100
    rows = all_items<Exception>(ann, "{run}/exceptions", limit: 275).map(it => Int(it.row))
    expect rows == List.filled_by(1_100, i => Int(i + 10))

    edited = ann.put("{run}/recipients", two_recipients, :text)
    expect edited.text_at("status") == "draft" and not edited.contains("summary")
    expect prepare(ann, run).status() == 200
    expect ann.get("{run}/exceptions").int_at("items.size") == 0
    expect ann.get("{run}/notices").int_at("items.size") == 2
  })
}

test "a name in any script, or just a sign, is sent as it was uploaded" with scenarios {
  with_example_carrier(ann => {
    names = ["Иван", "محمد", "€", "-", "\u{200b}"]
    rows = List.filled_by(names.size, at => "+1202555010{at},UTC,{names[at]}\n")
    brief = Brief { ..samples.brief(), template: [Part { text: `Dear {name}.` }] }
    run = draft(ann, "phone,time_zone,name\n" + rows.join(""), brief)
    expect prepare(ann, run).status() == 200
    expect notice_texts(ann, run) == names[..4].map(name => "Dear {name}.")
    expect windows_or_reasons(ann, run)[4] == "blank_field"
  })
}

test "preparing needs recipients, their columns and a start that's still to come" with scenarios {
  with_author(ann => {
    empty = created(ann.post("/runs", json.encode(samples.brief())))
    expect prepare(ann, empty).text_at("error") == "no_recipients"

    lacking = prepare(ann, draft(ann, "phone,time_zone,name,date\n+447700900101,UTC,Ann,5 March"))
    expect lacking.text_at("error") == "missing_column" and lacking.text_at("field") == "amount"

    run = draft(ann)
    wait(3h)
    expect prepare(ann, run).text_at("error") == "start_passed"
  })
}

test "a plan is never saved for recipients who were replaced meanwhile" with scenarios {
  with_author(ann => {
    run = draft(ann)
    _ = simulate(only: [], () => tasks.map_index(2, i => {
      if i == 0 { prepare(ann, run) } else { ann.put("{run}/recipients", londoners(3), :text) }
    }))

    shown = ann.get(run)
    expect shown.text_at("status") == "draft" or shown.int_at("summary.quote.notices") == 3
  })
}

test "a column that's spelled in hundreds of ways doesn't use up the memory" with scenarios {
  with_author(ann => {
    var spellings: List<Text> = [""]
    for letter in "reference".chars {
      spellings =
        spellings.map(it => "{it}{letter}") + spellings.map(it => "{it}{letter.upper_ascii()}")
    }

    template = spellings.map(spelling => Part { text: `{` + spelling + `}` })
    file = "phone,time_zone,reference\n+447700900101,UTC," + "x".repeat(3_000_000)
    expect prepare(ann, draft(ann, file, Brief { ..samples.brief(), template })).status() == 400
  })
}
