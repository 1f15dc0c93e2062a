import ./own_job { JobSheet }
import ./samples { fridays_syrah }

type Name = a | b | c | d
type Change = add(Name) | change(Name, Name) | remove(Name) | earn(Name, Stars)

fn code(name: Name) -> Text { code_of(JobSheet { ..fridays_syrah(), name: name.name }) }

test "the shelf agrees with a plain list, in its order too, and after it's saved" (
  changes: List<Change>,
) {
  var shelf = Shelf(), model = List<(Name, Int)>()
  for change in changes {
    match change {
      :add(name) => {
        shelf.keep(code(name), none)
        if not model.any(it => it.0 == name) { model.push((name, 0)) }
      }
      :change(from, to) => {
        shelf.keep(code(to), code(from))
        if model.any(it => it.0 == to) {
          model.retain(it => it.0 != from or from == to)
        } else if model.find_where(it => it.0 == from) is some(at) {
          model[at] = (to, 0)
        } else {
          model.push((to, 0))
        }
      }
      :remove(name) => {
        shelf.remove(code(name))
        model.retain(it => it.0 != name)
      }
      :earn(name, stars) => {
        shelf.record(code(name), stars)
        model = model.map(it => (it.0, if it.0 == name { max(it.1, stars) } else { it.1 }))
      }
    }
  }

  saved = json.decode<Shelf>(json.encode(shelf))
  expect saved.jobs().map(own => own.name) == model.map(it => Text(it.0.name))
  for (name, stars) in model { expect saved.stars_of(code(name)) == stars }
}

test "a damaged job isn't listed, and the others still are" {
  var shelf = Shelf()
  for it in [code(:a), code(:b).replace(".", "A."), code(:c)] { shelf.keep(it, none) }
  expect shelf.jobs().map(own => own.name) == ["a", "c"]
}
