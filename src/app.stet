// The state of the interface, and what the coordinator can do to it. There are no ports here.
import ./card_text
import ./cards
import ./cascade { Cascade }
import ./edits { Refusal }
import ./forms { PersonForm, TimingForm }
import ./order
import ./people { Id, Person }
import ./tree { Plan }

// A dialog is about the selected person, who stays the same while it's open.
pub type Mode =
  | browsing
  | moving(Person)  // The selection picks this person's new caller.
  | adding
  | editing
  | noting_lists
  | setting_times
  | listing_unreached
  | showing_card(lines: List<Text>)

// The plan before a change, and who was selected.
data Earlier { plan: Frozen<Plan>, selected: Id? }

// The plan and its cascade are frozen because this is copied for every key.
pub type App {
  pub readonly plan: Frozen<Plan>,
  pub readonly cascade: Frozen<Cascade>,
  // Goes up each time that the plan changes.
  pub readonly revision: Int = 0,
  history: List<Earlier> = [],
  // A row of the cascade.
  pub selected: Size = 0,
  pub mode: Mode = :browsing,
  pub person_form: PersonForm = PersonForm {},
  pub timing_form: TimingForm = TimingForm {},
  // A position in `possible_holders`.
  pub selected_holder: Size = 0,
  // Asks main to write the cards.
  pub wants_cards: Bool = false,
  // What the last key did, or why it did nothing.
  pub notice: Text = "",
}
  // The times are never out of date.
  claim @cascade.value == Cascade(@plan.value)

  // Main saves when the revision moves, so no change to the plan can leave it as it was.
  claim every method {
    @revision > old @revision or (@revision == old @revision and @plan.value == (old @plan).value)
  }

pub fn App.new(take plan: Plan) -> App {
  App { cascade: Frozen.of(Cascade(plan)), plan: Frozen.of(plan) }
}

pub fn App.selected_person(self) -> Person? { @cascade.rows.get(@selected)?.person }

// Changes the plan and times it again. The selection stays with the same person.
pub fn App.change(edit self, apply: fn(edit Plan) fails Refusal) {
  var plan = copy @plan.value
  apply(edit plan) catch refusal {
    @notice = refusal.message
    return
  }

  if plan == @plan.value { return }
  selected = @selected_person()?.id
  @history.push(Earlier { plan: @plan, selected })
  @replace_plan(Frozen.of(plan), selected)
}

pub fn App.undo(edit self) {
  earlier = @history.pop() else {
    @notice = "There's nothing to undo."
    return
  }

  @replace_plan(earlier.plan, earlier.selected)
  @notice = "Undone."
}

pub fn App.change_selected(edit self, apply: fn(edit Plan, Id) fails Refusal) {
  person = @selected_person() else return
  @change(plan => apply(edit plan, person.id))
}

fn App.replace_plan(edit self, take plan: Frozen<Plan>, follow: Id?) {
  @cascade = Frozen.of(Cascade(plan.value))
  @plan = plan
  @revision += 1
  @select(follow)
}

// If that person has gone, this selects the nearest row.
fn App.select(edit self, id: Id?) {
  nearest = max(min(@selected, @cascade.rows.size - 1), 0)
  @selected = @cascade.rows.find_where(row => row.person.id == id) else nearest
}

pub fn App.start_adding(edit self) {
  @person_form = PersonForm {}
  @mode = :adding
}

pub fn App.start_editing(edit self) {
  @person_form = PersonForm.of_person(@selected_person() else return)
  @mode = :editing
}

// The selection stays with the caller, so that their whole list can be typed in one go.
pub fn App.submit_person(edit self) {
  details = @person_form.details() catch mistake {
    @notice = mistake.message
    return
  }

  if @mode is :editing {
    @change_selected((plan, id) => edits.set_details(edit plan, id, details))
  } else {
    caller = @selected_person()?.id
    @change(plan => _ = edits.add(edit plan, caller, details))
    @notice = "Added {details.name}."
  }

  @mode = :browsing
}

pub fn App.start_setting_times(edit self) {
  @timing_form = TimingForm.of_timing(@plan.timing)
  @mode = :setting_times
}

pub fn App.submit_times(edit self) {
  timing = @timing_form.timing() catch mistake {
    @notice = mistake.message
    return
  }

  @change(plan => plan.timing = timing)
  @mode = :browsing
}

pub fn App.start_noting_lists(edit self) {
  @selected_holder = 0
  @mode = :noting_lists
}

// The rows of everyone but the selected person. Those above them come first, the nearest at the
// top, since only they and deputies can inherit the calls.
pub fn App.possible_holders(self) -> List<Size> {
  var holders = Set<Size>(), current = @selected
  while @cascade.rows[current].parent is some(above) {
    holders.add(above)
    current = above
  }

  for at in 0..@cascade.rows.size {
    if at != @selected { holders.add(at) }
  }

  holders.keys()
}

pub fn App.remove_selected(edit self) {
  person = @selected_person() else return
  @change(plan => edits.remove(edit plan, person.id))
  @notice = "Removed {person.name}. Press u to undo."
}

pub fn App.start_moving(edit self) { @mode = :moving(@selected_person() else return) }

pub fn App.finish_moving(edit self, moved: Id) {
  caller = @selected_person() else panic("a tree with someone to move has a selection")
  @stop_moving(moved)
  @change(plan => edits.move_under(edit plan, moved, caller.id))
}

pub fn App.stop_moving(edit self, moved: Id) {
  @select(moved)
  @mode = :browsing
}

pub fn App.show_card(edit self) {
  @mode = :showing_card(card_text.on_screen(cards.make(@plan.value)[@selected]))
}

pub fn App.order_calls(edit self) {
  before = finish_if_all_answer(@plan.value)
  @change(plan => order.order_calls(edit plan))
  after = finish_if_all_answer(@plan.value)
  @notice = if after == before {
    "Ordered. If everyone answers it still takes {after} min: no order is faster."
  } else {
    "Ordered. If everyone answers it now takes {after} min, down from {before}."
  }
}

fn finish_if_all_answer(take plan: Plan) -> Int {
  edits.clear_marks(edit plan)
  Cascade(plan).finish
}
