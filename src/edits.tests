import ./cascade { Cascade }
import ./people { Language }
import ./samples { Draw, drawn_plan, plan_of, shape }

const office = "Ann\n  Bo\n    Cy\n    Di\n  Ed\n    Flo"
const ann = Id(1)
const bo = Id(2)
const cy = Id(3)
const di = Id(4)
const ed = Id(5)

fn newcomer() -> Details {
  Details { name: "Gus", phone: "", languages: [Language("Arabic")] }
}

// The office's shape after a change, or why it was refused.
fn after(apply: fn(edit Plan) fails Refusal) -> Text {
  var plan = plan_of(office)
  apply(edit plan) catch refusal { return "{refusal.name}" }
  shape(plan)
}

test "people are added at the end of a list" {
  var plan = Plan {}
  head = add(edit plan, none, Details { ..newcomer(), name: "Ann" })
  _ = add(edit plan, head, Details { ..newcomer(), name: "Bo" })
  gus = add(edit plan, head, newcomer())
  expect shape(plan) == "Ann(Bo Gus)" and branch_of(plan, gus).person.list_holders == [head]
}

test "a person moves with everyone below them" {
  expect after(plan => move_under(edit plan, ed, cy)) == "Ann(Bo(Cy(Ed(Flo)) Di))"
  expect after(plan => move_in(edit plan, ed)) == "Ann(Bo(Cy Di Ed(Flo)))"
  expect after(plan => move_out(edit plan, cy)) == "Ann(Bo(Di) Cy Ed(Flo))"
  expect after(plan => make_head(edit plan, ed)) == "Ed(Ann(Bo(Cy Di)) Flo)"
  expect after(plan => call_earlier(edit plan, ed)) == "Ann(Ed(Flo) Bo(Cy Di))"
  expect after(plan => call_later(edit plan, cy)) == "Ann(Bo(Di Cy) Ed(Flo))"
}

test "a move that makes no sense is refused" {
  expect after(plan => move_under(edit plan, bo, di)) == "own_branch"
  expect after(plan => move_under(edit plan, bo, bo)) == "own_branch"
  expect after(plan => move_under(edit plan, ann, ed)) == "own_branch"
  expect after(plan => move_in(edit plan, cy)) == "nobody_before"
  expect after(plan => move_out(edit plan, bo)) == "called_by_head"
  expect after(plan => call_earlier(edit plan, bo)) == "already_first"
  expect after(plan => call_later(edit plan, di)) == "already_last"
  expect after(plan => make_head(edit plan, ann)) == "is_head"
}

test "removing a person keeps the people that they called" {
  expect after(plan => remove(edit plan, bo)) == "Ann(Cy Di Ed(Flo))"
  expect after(plan => remove(edit plan, ann)) == "Bo(Ed(Flo) Cy Di)"

  var alone = plan_of("Ann")
  remove(edit alone, ann)
  expect alone.head is none
}

test "a newcomer doesn't get the phone lists of someone who left" {
  var plan = plan_of(office)
  remove(edit plan, bo)
  gus = add(edit plan, ann, newcomer())
  expect gus == bo and branch_of(plan, cy).person.list_holders == [ann]
}

test "a phone list is given and taken back" {
  var plan = plan_of(office)
  toggle_list(edit plan, cy, ann)
  toggle_list(edit plan, cy, bo)
  expect branch_of(plan, cy).person.list_holders == [ann]
}

type Step = added | removed | under(u8) | inward | outward | earlier | later | to_head

fn people_in(plan: Plan) -> List<(Int, Text)> {
  Cascade(plan).rows.map(row => (Int(row.person.id), "{row.person.name}")).sorted()
}

test "no change loses or repeats anyone" (draws: List<Draw>, steps: List<(Step, u8)>) {
  var plan = drawn_plan(draws)
  var expected = people_in(plan)
  for (step, pick) in steps {
    if expected.is_empty() { break }
    id = Id(expected[pick % expected.size].0)
    before = plan
    {
      match step {
        :added => {
          fresh = Int(add(edit plan, id, newcomer()))
          expect not expected.any(((used, _)) => used == fresh)
          expected.push((fresh, "Gus"))
        }
        :removed => {
          remove(edit plan, id)
          expected.retain(((other, _)) => Id(other) != id)
        }
        :under(other) => move_under(edit plan, id, Id(expected[other % expected.size].0))
        :inward => move_in(edit plan, id)
        :outward => move_out(edit plan, id)
        :earlier => call_earlier(edit plan, id)
        :later => call_later(edit plan, id)
        :to_head => make_head(edit plan, id)
      }
    } catch _ {
      expect plan == before
    }

    expect people_in(plan) == expected.sorted()
  }
}
