// What the cards have to hold. The claims in cards.stet are written in these terms.
part of cards

// The steps are for the rows in `list`, in order. `holder` is a row too.
pub spec fn covers_list(steps: [Step], holder: Int, list: [Size], outline: Outline) -> Bool {
  steps.size == list.size
    and every place, step in steps { covers_call(step, holder, list[place], outline) }
}

// The step is for the row `at`, and goes on to that person's list if `holder` could take it over,
// or else to just its deputy.
pub spec fn covers_call(step: Step, holder: Int, at: Int, outline: Outline) -> Bool {
  caller = outline.entries.get(holder)?.person else return false
  entry = outline.entries.get(at) else return false
  holds_list = entry.person.list_holders.has(caller.id)
  step.at == at
    and entry.person == step.person
    and is_shared(step.language, caller, step.person)
    and knows_number(outline, holder, at)
    and match step.if_no_answer {
      :carry_on => not can_call(caller, step.person) or entry.calls.size == 0
      :no_phone_list => not holds_list and entry.deputy is none
      :take_over(inherited) => step.person.has_number()
        and holds_list
        and entry.deputy is none
        and covers_list(inherited, holder, entry.calls, outline)
      :call_deputy(given) => step.person.has_number()
        and entry.deputy is some(deputy)
        and covers_call(given.deputy, holder, deputy, outline)
        and given.handed == handed_from(entry, holder, outline)
        and (given.others is none) == (not holds_list and others(entry).size > 0)
        and if given.others is some(rest) { covers_list(rest, holder, others(entry), outline) }
    }
}

pub spec fn is_deputy(outline: Outline, at: Int) -> Bool {
  owner = outline.entries.get(at)?.parent else return false
  outline.entries.get(owner)?.deputy == at
}

// The rows on a person's list, apart from their deputy's.
pub spec fn others(entry: Entry) -> [Size] { entry.calls.filter(at => at != entry.deputy) }

// The rows on a person's list that `holder` hands to its deputy.
pub spec fn handed_from(entry: Entry, holder: Int, outline: Outline) -> [Size] {
  entry.calls.filter(at => is_handed_over(outline, holder, at))
}

// The head's deputy has the head's whole list. Any other has calls from their caller's. Neither has
// any if they lack that phone list.
pub spec fn covers_duty(duty: Duty?, holder: Int, outline: Outline) -> Bool {
  given = duty else return not is_deputy(outline, holder)
  owner = outline.entries.get(holder)?.parent else return false
  list = others(outline.entries[owner])
  lacks_list = list.size > 0
    and not outline.entries[owner].person.list_holders.has(outline.entries[holder].person.id)
  :calls(steps) = given else return is_deputy(outline, holder) and lacks_list
  is_deputy(outline, holder)
    and not lacks_list
    and if owner == head_row {
      covers_list(steps, holder, list, outline)
    } else {
      every step in steps {
        any at in list { covers_call(step, holder, at, outline) }
      }
    }
}

// It's a language that both speak, or none if they share none.
pub spec fn is_shared(language: Text?, holder: Person, called: Person) -> Bool {
  name = language else return not can_talk(holder, called)
  any theirs in called.languages {
    theirs.name == name and any mine in holder.languages { mine.key == theirs.key }
  }
}
