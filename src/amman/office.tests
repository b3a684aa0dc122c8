// The tests in this folder show what the coordinator sees in the example office, on the screen and
// on the cards. These are their helpers, which pick people by first name.
import ../app { App }
import ../card_text
import ../cards
import ../cascade { Row }
import ../testing/samples { amman }
import ../testing/typing { after_typing, down, home }
import ../tree { Plan }
import ../wording

// The keys that select a person, while the office is in the order of its file, and then `keys`.
pub fn on(name: Str, keys: Str) -> Text {
  at = App(amman()).cascade.rows.find_where(row => row.person.name.starts_with(name))
    else panic("no {name}")
  "{home}{down.repeat(at)}{keys}"
}

// The keys that give `holder` the phone list of `owner`, or take it back.
pub fn note_list(owner: Str, holder: Str) -> Text {
  (app, _) = after_typing(amman(), [on(owner, "")])
  place =
    app.possible_holders().find_where(at => app.cascade.rows[at].person.name.starts_with(holder))
  on(owner, "l{down.repeat(place else panic("no {holder}"))} \r")
}

// The example office, after these keys.
pub fn plan_after(keys: [Str]) -> Plan { after_typing(amman(), keys).0.plan.value }

pub fn row_of(app: App, name: Str) -> Row {
  app.cascade.rows.first_where(row => row.person.name.starts_with(name)) else panic("no {name}")
}

// What the table's column "Hears" says of a person.
pub fn hears(app: App, name: Str) -> Text {
  wording.brief_outcome(app.cascade.value, row_of(app, name))
}

// Each card on one line.
pub fn card_texts(plan: Plan) -> List<Text> {
  cards.make(plan).map(card => card_text.lines_of(card).map(line => line.trim()).join(" "))
}
