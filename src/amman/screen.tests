import ../testing/samples { amman }
import ../testing/typing { after_typing }
import ./office { on, row_of }

test "a comma that's typed in the form still separates two languages" {
  (app, _) = after_typing(amman(), [on("Huda", "e\r\r\x15Arabic{each(",", "،")} English\r")])
  expect row_of(app, "Huda").person.languages.map(language => language.name)
    == ["Arabic", "English"]
}
