import ./testing/samples { Draw, drawn_plan, plan_of, shape }

fn ordered(take plan: Plan) -> Plan {
  order_calls(edit plan)
  plan
}

test "the longest branch goes first, even if it isn't the largest" {
  // Bo's branch has six people and takes three calls. Ed's has five, and takes four.
  plan = plan_of("""
    Ann
      Cy
      Bo
        B1
          B2
          B3
        B4
          B5
      Ed
        E1
        E2
        E3
        E4
    """)
  expect shape(ordered(plan)) == "Ann(Ed(E1 E2 E3 E4) Bo(B1(B2 B3) B4(B5)) Cy)"
  expect Cascade(plan).finish == 21 and Cascade(ordered(plan)).finish == 15
}

test "a branch is measured after it has been ordered" {
  plan = plan_of("Ann\n  Bo\n    B1\n    B2\n      B3\n  Cy\n    C1\n    C2\n    C3")
  expect shape(ordered(plan)) == "Ann(Cy(C1 C2 C3) Bo(B2(B3) B1))"
}

test "ties keep the coordinator's order" {
  expect shape(ordered(plan_of("Ann\n  Ed\n  Bo\n  Cy"))) == "Ann(Ed Bo Cy)"
}

test "marks are ignored, and kept" {
  plan = ordered(plan_of("Ann\n  Bo\n  Cy !\n    Di !"))
  expect shape(plan) == "Ann(Cy(Di) Bo)"
  expect Cascade(plan).rows.map(row => row.person.is_unreachable) == [false, true, true, false]
}

test "calls that can't be made don't make a branch longer" {
  plan = plan_of("Ann\n  Bo\n    B1 French\n    B2 French\n  Cy\n    C1")
  expect shape(ordered(plan)) == "Ann(Cy(C1) Bo(B1 B2))"
}

// The branch in every order that its lists can have.
fn every_order(branch: Branch) -> List<Branch> {
  var orders: List<Branch> = [Branch { person: branch.person }]
  for below in branch.calls {
    var longer = List<Branch>()
    for inner in every_order(below) {
      for partial in orders {
        for at in 0..=partial.calls.size {
          var next = partial
          next.calls.insert(at, inner)
          longer.push(next)
        }
      }
    }

    orders = longer
  }

  orders
}

type FewDraws = List<Draw> where it.size <= 7

test "trying every order finds none that's faster" (draws: FewDraws) {
  plan = drawn_plan(draws.map(draw => Draw { ..draw, is_unreachable: false }))
  orders = every_order(plan.head else return).map(head => Plan { head })
  best = ordered(plan)
  expect orders.has(best)
  expect orders.map(other => Cascade(other).finish).min() == Cascade(best).finish
}

test "ordering twice changes nothing more" (draws: List<Draw>) {
  once = ordered(drawn_plan(draws))
  expect ordered(once) == once
}

test "the order doesn't depend on who is marked" (draws: List<Draw>) {
  unmarked = draws.map(draw => Draw { ..draw, is_unreachable: false })
  expect shape(ordered(drawn_plan(draws))) == shape(ordered(drawn_plan(unmarked)))
}
