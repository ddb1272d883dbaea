// Which shorter wordings keep a notice's figures, and what an author is told of the others.
import json
import server/scenarios { TestClient, checkpoint }
import ../samples
import ../templates { Part, Wording }
import ./helpers/inputs { reminder_brief }
import ./helpers/setups { with_example_carrier }
import ./helpers/steps { draft }

fn shortened(text: Wording, shorter: Wording) -> Part { Part { text, shorter: [shorter] } }

// Drafting and rewriting have to agree.
fn is_accepted(author: TestClient, template: List<Part>) -> Bool {
  brief = json.encode(reminder_brief(template: template))
  statuses = (author.post("/runs", brief).status(), author.put(draft(author), brief).status())
  expect statuses is (201, 200) | (400, 400)
  statuses.0 == 201
}

test "a typed amount keeps its sign, point and fraction, if not its currency sign" with scenarios {
  with_example_carrier(ann => {
    for amount in ["-$50.00", "–50.00", "50.00-", "($50.00)"] {
      expect not is_accepted(ann, [shortened("Adjusted by {amount}", "Adj. $50.00")])
    }

    expect not is_accepted(ann, [shortened("Your rate is 4½%", "Rate 4%")])
    expect not is_accepted(ann, [shortened("١٢٫٥٠٠", "١٢٬٥٠٠")])
    expect not is_accepted(ann, [shortened("The fee is $.50", "Fee $50")])
    expect not is_accepted(ann, [shortened("Il reste 12€50", "Reste 1250")])
    expect is_accepted(ann, [shortened("Adjusted by -₹500", "INR -500")])
    expect is_accepted(ann, [shortened("Your rate is 5 percent", "Rate 5%")])
    expect is_accepted(ann, [shortened(`Please pay £{amount}`, `Pay {amount}`)])
  })
}

fn with_optional(before: Wording, optional: Wording, after: Wording) -> List<Part> {
  [Part { text: before }, Part { text: optional, optional: true }, Part { text: after }]
}

test "shortening can't change how a field or a neighboring part reads" with scenarios {
  with_example_carrier(ann => {
    expect not is_accepted(ann, with_optional(`Pay {amount}`, " on or before ", "5 March."))
    expect is_accepted(ann, with_optional(`Pay {amount}`, " on or before", " 5 March."))
    expect not is_accepted(ann, [shortened(`Pay ${dollars}.{cents}`, `${dollars}{cents}`)])
    expect not is_accepted(ann, with_optional("Pay $50", ",000", " now."))

    sign = shortened("Your balance is -", "Balance ")
    expect not is_accepted(ann, [sign, Part { text: `{amount}.` }])

    fee = Part { text: " A late fee of £12 applies.", optional: true }
    expect is_accepted(ann, [Part { text: `Pay {amount}.` }, fee])
    expect is_accepted(ann, samples.brief().template)
  })
}

test "a digit in a field's name doesn't count as a typed one" with scenarios {
  card = each(`{last4}`, `{card}`)
  with_example_carrier(ann => {
    due = "The payment for your card ending {card} is due on 3/4."
    expect not is_accepted(ann, [shortened(due, "Pay by 4/3 for card {card}.")])
    expect is_accepted(ann, [shortened(due, "Pay by 3/4 for card {card}.")])

    charged = "Your card ending {card} was charged $25."
    expect is_accepted(ann, [shortened(charged, "$25 charged to {card}.")])
  })
}

test "a range's dash or an abbreviation's point doesn't change a figure" with scenarios {
  with_example_carrier(ann => {
    expect is_accepted(ann, [shortened("Allow 3 to 5 days", "3-5 days")])
    expect is_accepted(ann, [shortened("From $5 to $10", "$5-$10")])
    expect is_accepted(ann, [shortened("Our 24-hour line", "24h line")])
    expect is_accepted(ann, [shortened("Rs. 500 is due", "Rs.500 due")])
    for wording in ["35 days", "3/5 days", "3 -5 days"] {
      expect not is_accepted(ann, [shortened("Allow 3 to 5 days", wording)])
    }
  })
}

test "a figure doesn't take in a currency, or a minus beyond letters or brackets" with scenarios {
  with_example_carrier(ann => {
    expect is_accepted(ann, [shortened("Less -US$50", "US$50")])
    expect is_accepted(ann, [shortened("Less -(50.00)", "(50.00)")])
    expect is_accepted(ann, [shortened(`Pay £{amount}`, `${amount}`)])
  })
}

test "a refusal shows a figure that differs, and names a part that changes it" with scenarios {
  (part, change): (Part, Str) = each(
    (shortened("pay -$50.00", "$50.00"), "put 50.00 in place of the figure -50.00"),
    (shortened("it's 4½%", "4%"), "put 4 in place of the figure 4½"),
    (shortened(`{a}.{b}`, `{a}{b}`), `put {a}{b} in place of the figure {a}.{b}`),
    (shortened("in 24 hours", "in a day"), "lose the figure 24"),
    (shortened("in a day", "in 24h"), "add the figure 24"),
  )

  with_example_carrier(ann => {
    brief = reminder_brief(template: [shortened("Hello, ", "Hi, "), part])
    refusal = ann.post("/runs", json.encode(brief))
    expect refusal.text_at("error") == "bad_request" and refusal.text_at("field") == "template[1]"
    expect refusal.text_at("message") == "template[1]: shortening would {change}"
  })
}

test "a refusal's figures reach the author, and not the log" with scenarios {
  with_example_carrier(ann => {
    brief = reminder_brief(template: [shortened("5% to 9.875%", "5%-9.875%")])
    since = checkpoint()
    refusal = ann.post("/runs", json.encode(brief))
    expect refusal.status() == 400
    expect refusal.body
      == `{"error":"bad_request",`
        + `"message":"template[0]: shortening would put -9.875 in place of the figure 9.875",`
        + `"field":"template[0]"}`

    expect since.was_logged("POST /runs")
    expect not since.was_logged("-9.875") and not since.was_logged("figure 9.875")
  })
}
