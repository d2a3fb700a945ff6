import ../rules/fixtures { four_strips }
import ../rules/painting { Painting }
import ../rules/probe { aimed }
import ../rules/study { Refusal }

fn case_of(number: CaseNumber, take painting: Painting) -> Case {
  Case { number, grade: :apprentice, painting, regions: [], letter_age: 1, solution: [], budget: 9 }
}

// In case 1 the frown is marked, and the study is closed or not.
fn marked(is_closed: Bool) -> Casebook {
  var book = copy blank
  book.change(case_of(1, four_strips()), Study(four_strips(), 9), it => {
    it.mark(:frown, true)
    if is_closed { it.commit() }
  })

  book
}

test "a change is made to the saved study, and to no other case's" {
  var book = marked(false)
  fresh = Study(four_strips(), 9)
  book.change(case_of(1, four_strips()), fresh, it => it.mark(:turban, true))
  expect book.study_of(case_of(1, four_strips()), fresh).marked == [:frown, :turban]
  expect book.study_of(case_of(2, four_strips()), fresh) == fresh
}

test "when a painting has changed, an open study of it gives way and a closed one doesn't" {
  repainted = case_of(1, four_strips().without([:frown]))
  fresh = Study(repainted.painting, 9)
  expect marked(false).study_of(repainted, fresh) == fresh

  var book = marked(true)
  expect book.change(
    repainted,
    fresh,
    it => it.examine(repainted.painting, aimed(:xray, 0)),
  ) fails Refusal.committed
  book.change(repainted, fresh, it => it = copy fresh)
  expect book.study_of(repainted, fresh).removed() == [:frown]
}

// One that couldn't be read would be taken for a blank one, and every case would be open again.
test "a casebook reads back as it was saved" (book: Casebook) {
  expect json.try_decode<Casebook>(json.encode(book)) == book
  expect json.try_decode<Casebook>(json.encode(marked(true))) == marked(true)
}
