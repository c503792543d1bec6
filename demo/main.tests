import system { FakeStdout }

fn printed(query: Str) -> Text {
  var stdout = FakeStdout.new()
  with Console = edit stdout { print_answers(query) }
  stdout.out.utf8_lossy()
}

test "an aisle answers with the words that its answering products don't use" {
  expect printed("Red wool") == """
    At [1, 1], with a spread of 0:
      product: Bobble hat
        detail: Red wool with a cotton lining [red] [wool]
    At [1, 0], with a spread of 1:
      product: Red beret [red]
        detail: Felted wool [wool]
    At [0, 0], with a spread of 2:
      product: Duffel coat
        detail: Red or navy [red]
        detail: Boiled wool [wool]
    At [0], with a spread of 3:
      aisle: Coats
        product: Red raincoat [red]
        product: Pea coat
          detail: Navy wool [wool]

    """
}

test "words that only the whole shop has find nothing" {
  expect printed("duffel beret") == "No aisle or product has all of those words.\n"
}
