// Adding, listing and disabling members.
import json
import server/scenarios { TestClient, anonymous, kill, start }
import ../main { with_server }
import ../state { Duty }
import ./helpers/inputs { rows_in }
import ./helpers/replies { id_of }
import ./helpers/setups { hire, log_in, member_json, try_log_in, with_each_duty }
import ./helpers/steps { close, follow_up, release, reminders }

test "only an admin adds members, and they outlast a crash" with scenarios {
  with_server(() => {
    ann = hire("ann", "author")
    expect ann.post("/members", member_json("bo", "reviewer")).status() == 403
    expect anonymous().post("/members", member_json("bo", "reviewer")).status() == 401
    expect log_in("admin").post("/members", member_json("ann", "reviewer")).status() == 409

    kill()
    start([])
    expect try_log_in("ann", "ann password").status() == 200
  })
}

test "a member replaces the password that the admin chose" with scenarios {
  with_server(() => {
    change = `{"old_password":"ann password","new_password":"only ann knows"}`
    expect hire("ann", "author").post("/password", change).status() == 200
    expect try_log_in("ann", "ann password").status() == 401
    expect try_log_in("ann", "only ann knows").status() == 200
  })
}

test "a disabled member is shut out" with scenarios {
  with_server(() => {
    ann = hire("ann", "author")
    id = try_log_in("ann", "ann password").text_at("id")
    expect log_in("admin").post("/members/{id}/disable", "").status() == 204
    expect ann.post("/logout", "").status() == 401
    expect try_log_in("ann", "ann password").status() == 403
  })
}

test "an admin finds a member in the list, and shuts them out" with scenarios {
  with_server(() => {
    (rita, ann, admin) = (hire("rita", "reviewer"), hire("ann", "author"), log_in("admin"))
    listed = admin.get("/members")
    expect listed.status() == 200
    (anns, ritas) = (listed.text_at("items.0.id"), listed.text_at("items.1.id"))
    expect listed.body
      == `{"items":[{"id":"`
        + anns
        + `","name":"ann","duty":"author","disabled":false},`
        + `{"id":"`
        + ritas
        + `","name":"rita","duty":"reviewer","disabled":false}]}`

    expect admin.post("/members/{ritas}/disable", "").status() == 204
    expect rita.get("/runs").status() == 401
    expect admin.get("/members").json_at("items.1.disabled") == "true"
    expect ann.get("/members").status() == 403 and anonymous().get("/members").status() == 401
  })
}

test "names are listed by code point, whatever their case" with scenarios {
  with_server(() => {
    for name in ["Émile", "Zoë"] { _ = hire(name, "author") }
    listed = log_in("admin").get("/members")
    expect listed.text_at("items.0.name") == "Zoë" and listed.text_at("items.1.name") == "Émile"
  })
}

test "a disabled author's run is released and closed, but nobody follows it up" with scenarios {
  with_each_duty((ann, rita, sam) => {
    run = reminders(ann, "14:00", "20:00", rows_in("UTC", 2))
    id = ann.get(run).text_at("author")
    expect log_in("admin").post("/members/{id}/disable", "").status() == 204
    expect release(rita, run).status() == 200 and close(sam, run, []).status() == 200
    expect rita.get("/runs?needs_follow_up=true").text_at("runs.0.id") == id_of(run)

    members = [ann, rita, hire("Zoë", "author")]
    expect members.map(member => follow_up(member, run).status()) == [401, 403, 404]
  })
}

// These are in order of name.
table Person | login: Str | duty: Duty {
  ann        | "ann"      | :sender
  bo         | "Bo"       | :reviewer
  cy         | "cy"       | :author
  zoe        | "Zoë"      | :reviewer
}

type Staffing = joins(Person) | leaves(Person) | restart
type Staffings = List<Staffing> where it.size <= 8
data Listed is json.Json { id: Text, name: Text, duty: Duty, disabled: Bool }

test "whoever has joined can be shut out, by an admin who knows just their name" (
  changes: Staffings,
) with scenarios {
  with_server(() => {
    admin = log_in("admin")
    var clients = Map<Text, TestClient>(), gone = List<Person>(), listed = List<Listed>()
    for change in changes {
      match change {
        :joins(person) => if not clients.has(person.login) {
          clients[person.login] = hire(person.login, person.duty.name)
        }
        :leaves(person) => if listed.first_where(it => it.name == person.login) is some(found) {
          expect admin.post("/members/{found.id}/disable", "").status() == 204
          gone.push(person)
        }
        :restart => {
          kill()
          start([])
        }
      }

      listed = json.decode<List<Listed>>(admin.get("/members").json_at("items"))
      joined = Person.all.filter(it => clients.has(it.login))
      expect listed.map(it => (it.name[..], it.duty, it.disabled))
        == joined.map(it => (it.login, it.duty, gone.has(it)))
      for person in joined {
        expect clients[person.login].get("/members").status()
          == if gone.has(person) { 401 } else { 403 }
      }
    }
  })
}
