import ../card_text
import ../cards
import ../sheet
import ../testing/samples { amman }
import ../testing/typing { after_typing }
import ./office { card_texts, hears, note_list, on, plan_after }

fn cards_after(keys: [Str]) -> List<Text> { card_texts(plan_after(keys)) }

// Whole sheets, byte for byte.

const no_deputies_sheet: [u8] = embed "sheets/no-deputies.txt"
const lone_deputy_sheet: [u8] = embed "sheets/lone-deputy.txt"

// The file that `p` would write after these keys.
fn sheet_after(keys: [Str]) -> Text { sheet.lay_out(cards.make(plan_after(keys))) }

test "the cards stay as they were with no deputy, or with one who is alone on their list" {
  expect sheet_after([]) == no_deputies_sheet.utf8_lossy()
  expect sheet_after([on("Idriss", "s")]) == lone_deputy_sheet.utf8_lossy()
}

// Deputies.

fn name_three_deputies() -> Text { on("Omar", "s") + on("Idriss", "s") + on("Yousef", "s") }

test "the head's card goes to a deputy first, and says what to hand over" {
  rania = cards_after([name_three_deputies()])[0]
  expect rania.contains(
    [
      "4. Layla Mansour, tel 06 555 0110 (Arabic) Only if no answer, call:",
      "4.1. Their deputy, Yousef Darwish, tel 06 555 0112 (Arabic)",
      "If they answer, hand over these calls, and skip them yourself: - Nour Saleh, tel 06 555 0111",
      "Only if no answer, call: 4.1.1. Dilan",
    ].join(" ")
  )
  expect rania.ends_with(
    "4.2. Only if Yousef Darwish (4.1) didn't answer: Nour Saleh, tel 06 555 0111 (Arabic)"
  )
  expect rania.contains("2.1.1. Their deputy, Idriss Mahamat, tel 06 555 0105 (Arabic)")
}

test "a deputy's card gives the calls that they may be handed, apart from their own" {
  texts = cards_after([name_three_deputies()])
  expect texts[11].contains(
    [
      "AS DEPUTY You stand in for Layla Mansour. You may be handed some of these calls.",
      "Only when asked, make those first, in order: D1. Nour Saleh, tel 06 555 0111 (Arabic) ",
      "Then your own calls, in this order: 1. Dilan Hasan, tel 06 555 0113 (Kurdish) 2. Faris",
    ].join(" ")
  )
  expect texts[1] == card_texts(amman())[1]
}

test "the head's deputy has the head's list, and only a deputy's number from a list that they lack" {
  omar = cards_after([name_three_deputies()])[2]
  expect omar.contains("You stand in for Rania Haddad. If the news comes to you in their place")
  expect omar.contains("D1. Huda Nasser, tel 06 555 0102")
    and omar.contains("D2. Tom Okello, tel 06 555 0107")
  expect omar.contains("D3. Layla Mansour, tel 06 555 0110")
  expect omar.contains("D3.1. Their deputy, Yousef Darwish, tel 06 555 0112")
  expect omar.contains("If they answer, ask them to make all the D steps on their card.")
  expect not omar.contains("Nour") and not omar.contains("06 555 0111")
}

// Phone lists that the holder lacks.

fn calls_left(name: Str) -> Text { "For any calls left on {name}'s list, tell the coordinator." }

test "a card names only the deputy from a list that its holder lacks" {
  keys = on("Samir", "s") + note_list("Omar", "Rania")
  rania = cards_after([keys])[0]
  expect rania.contains(
    [
      "2.1. Their deputy, Samir Qasem, tel 06 555 0106 (Arabic) If they answer, hand over no calls.",
      "For any calls left on Omar Khalil's list, tell the coordinator. 3. Tom Okello",
    ].join(" ")
  )
  expect not rania.contains(" 2.2. ") and not rania.contains("Claire")
  expect hears(after_typing(amman(), [keys, on("Omar", "x")]).0, "Claire") == "no phone list"

  given_back = cards_after([keys, note_list("Omar", "Rania")])[0]
  expect given_back.contains(" 2.2. Claire Dubois, tel 06 555 0104")
  expect not given_back.contains("For any calls left")
}

test "c shows the same" {
  keys = on("Samir", "s") + note_list("Omar", "Rania")
  (app, screen) = after_typing(amman(), [keys, on("Rania", "c")])
  expect app.mode is :showing_card(lines)
    and lines == card_text.lines_of(cards.make(app.plan.value)[0])
  expect screen.contains("For any calls left on Omar Khalil's list,")
}

test "what to do if that deputy doesn't answer stays, and so does a list that's held" {
  texts = cards_after([on("Faris", "s"), note_list("Yousef", "Rania")])
  expect texts[0].ends_with(
    [
      "4.2.1. Their deputy, Faris Obeidat, tel 06 555 0114 (Arabic)",
      "If they answer, hand over no calls. If no answer, tell the coordinator.",
      calls_left("Yousef Darwish"),
    ].join(" ")
  )
  expect not texts[0].contains("Dilan")
  expect texts[9].contains(" 2.2. Dilan Hasan, tel 06 555 0113: no shared language.")
}

test "the deputy's step stays even if they can't be called" {
  layla = cards_after([on("Dilan", "s"), note_list("Yousef", "Layla")])[9]
  expect layla.ends_with(
    [
      "2.1. Their deputy, Dilan Hasan, tel 06 555 0113: no shared language. Tell the coordinator.",
      calls_left("Yousef Darwish"),
    ].join(" ")
  )
  expect not layla.contains("Faris")
}

test "where one such list leads to another, the inner one's sentence comes first" {
  rania = cards_after([
    on("Yousef", "s"),
    on("Faris", "s"),
    note_list("Layla", "Rania"),
    note_list("Layla", "Yousef"),
    note_list("Yousef", "Rania"),
  ])[0]
  expect rania.ends_with(
    [
      "4.1. Their deputy, Yousef Darwish, tel 06 555 0112 (Arabic)",
      "If they answer, hand over no calls. Only if no answer, call:",
      "4.1.1. Their deputy, Faris Obeidat, tel 06 555 0114 (Arabic)",
      "If they answer, hand over no calls. If no answer, tell the coordinator.",
      calls_left("Yousef Darwish"),
      calls_left("Layla Mansour"),
    ].join(" ")
  )
  expect not rania.contains("Nour") and not rania.contains("Dilan")
}

test "a head's deputy who lacks the head's list has no D steps" {
  omar = cards_after([on("Omar", "s"), note_list("Rania", "Omar")])[2]
  expect omar.contains(
    [
      "AS DEPUTY You stand in for Rania Haddad. If the news comes to you in their place,",
      "tell the coordinator that you don't have their phone list. ",
      "Then your own calls, in this order: 1. Claire Dubois",
    ].join(" ")
  )
  expect omar.contains(" 2. Samir Qasem")
  expect not ["Huda", "Tom", "Layla"].any(name => omar.contains(name))
}
