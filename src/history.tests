import ./assumptions { UncertainRates }
import ./sketches { exactly, sketched_study, steady_rates }

fn told(study: Study, years: Count, only: CatId?, number: Count = 1) -> Text {
  var text = ""
  diary(study, Choice { seed: 1, number, years, lost: [] }, only, lines => text.add(lines))
  text
}

test "a cat's diary has its own life and its cubs' births" {
  rates = UncertainRates { ..steady_rates(1.0, 1.0), resident_survival: exactly(0.0) }
  study = sketched_study(["..", "A."], [(1, 1)], rates)
  expect told(study, 1, 2) == """
    Start: male 2 is one of the first adults (A, row 2, column 1)
    Start: male 2 claims territory 1 (A, row 2, column 1)
    Year 1 spring: female 3 is born to female 1 and male 2 (A, row 2, column 1)
    Year 1 spring: male 2 dies (A, row 2, column 1)

    """
  expect told(study, 1, 3) == """
    Year 1 spring: female 3 is born to female 1 and male 2 (A, row 2, column 1)
    Year 1 spring: female 3 dies without her mother (A, row 2, column 1)

    """
}

test "a diary tells of a death from old age" {
  study = sketched_study(["A"], [(1, 0)], steady_rates(1.0, 1.0))
  expect told(study, 15, 1).ends_with(" spring: female 1 dies of old age (A, row 1, column 1)\n")
}

test "a future's diary has the births and deaths in its ledger" (number: Count) {
  study = sketched_study(["AA.B"], [(2, 2), (1, 0)], steady_rates(3.0, 0.8))
  var rows = ""
  ledger(study, Choice { seed: 1, number, years: 10, lost: [] }, text => rows.add(text))

  (column, deed_words) = each((4, " is born "), (5, " dies "))
  total = rows.lines()[1..].sum(row => row.split(',').get(column)?.to_int() else panic("no count"))
  expect told(study, 10, none, number).count(deed_words) == total
}
