// The own jobs that a browser keeps, oldest first, and the best stars for each.
import json { Json }
import ./code { code_of, read_code }
import ./own_job { OwnJob }

pub type Stars = Int where 0 <= it <= 3

// Each job is kept as its code, so one that's been damaged is refused without hiding the others.
pub type Shelf { stars_by_code: Map<Text, Stars> = Map() }
pub Shelf is Json

pub fn Shelf.new() -> Shelf { Shelf {} }

pub fn Shelf.jobs(self) -> List<OwnJob> {
  // No job is listed twice.
  claim every at, own in result {
    every earlier in 0..at { result[earlier] != own }
  }

  var listed = List<OwnJob>()
  for code, _ in @stars_by_code {
    // A job has one code, and no code comes round twice.
    invariant every own in listed { not _rest.has(code_of(own)) }

    if read_code(code) is some(own) { listed.push(own) }
  }

  listed
}

pub fn Shelf.stars_of(self, code: Str) -> Stars? { @stars_by_code.get(code) }

// Keeps a job, in place of the one that it's an edit of, if any.
pub fn Shelf.keep(edit self, code: Str, edited: Str?) {
  // A job that's here already is that job. Any other starts with no stars.
  claim @stars_of(code) == ((old self).stars_of(code) else 0)
  claim every other: Text {
    if other != code {
      @stars_of(other) == if edited == other { none } else { (old self).stars_of(other) }
    }
  }

  if edited == code and @stars_by_code.has(code) { return }
  is_new = not @stars_by_code.has(code)
  var kept = Map<Text, Stars>()
  for other, stars in @stars_by_code {
    invariant every it: Text {
      if not (is_new and it == code) {
        kept.get(it) == if edited == it or _rest.has(it) { none } else { @stars_by_code.get(it) }
      }
    }

    if edited != other { kept[other] = stars } else if is_new { kept[code] = 0 }
  }

  if is_new { kept[code] = 0 }
  @stars_by_code = kept
}

pub fn Shelf.remove(edit self, code: Str) {
  claim every other: Text {
    @stars_of(other) == if other == code { none } else { (old self).stars_of(other) }
  }

  @stars_by_code.retain((other, _) => other != code)
}

// A job that was edited or deleted during the attempt doesn't come back for its stars.
pub fn Shelf.record(edit self, code: Str, stars: Stars) {
  claim every other: Text {
    @stars_of(other)
      == if other == code and (old self).stars_of(code) is some(best) {
        max(best, stars)
      } else {
        (old self).stars_of(other)
      }
  }

  if @stars_of(code) is some(best) { @stars_by_code[code] = max(best, stars) }
}
