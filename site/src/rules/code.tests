import bytes { Bytes }
import ./liquid { Liquid }
import ./samples { Seed, fridays_syrah, grown }

test "a job reads back from its code, which needs no escaping in a link" (seed: Seed) {
  name = each("Zoë's \"B&B\" #2 <b>", "100% . ?=/", "🍷".repeat(40))
  own = JobSheet { ..grown(seed), name }
  expect read_code(code_of(own)) == own
  expect code_of(own).bytes.all(it => it is 'a'..='z' | 'A'..='Z' | '0'..='9' | '-' | '_' | '.')
}

// Links that have been sent, and jobs that browsers keep, depend on this staying as it is.
test "a code that was written when own jobs were new still reads" {
  code = "iAkq3zAXMtCGc4-NktbTvPGjA5GlpN1g_BnoAxkgA8CZjRlYAgDgGegDGe4CwJmNTkZyaWRheSdzIFN5cmFoAMBE"
    + "CA8YGRjIGCg.eb60b5c2"
  expect read_code(code) == fridays_syrah()
}

test "a code is refused if it's cut short, runs on, or has any one character changed" {
  code = code_of(fridays_syrah())
  expect read_code(code + "0") is none
  for at in 0..code.size {
    expect read_code(code[..at]) is none and read_code(code[at + 1..]) is none
    for other in "AQZagz0189-_.é".chars {
      changed = "{code[..at]}{other}{code[at + 1..]}"
      expect changed == code or read_code(changed) is none
    }
  }
}

// The same fields as JobSheet has, with none of its rules.
data LooseTank { capacity: Int, wine: Liquid?, liters: Int }

data Loose {
  name: Text,
  tanks: [LooseTank; 3],
  source: Int,
  sediment: Int,
  intake: Int,
  outlet: Int,
  leftover: Liquid?,
  water: Int,
}

Loose is Bytes

// The code of Friday's Syrah, with this change and a checksum that's right.
fn forged(change: fn(edit Loose)) -> Text {
  var loose = bytes.try_decode<Loose>(bytes.encode<JobSheet>(fridays_syrah())) else panic("unread")
  change(edit loose)
  body = codec.base64_url(bytes.encode(loose))
  "{body}.{crc.crc32(0, body).hex(8)}"
}

test "a sound code is refused if the form would refuse its job" {
  expect read_code(forged(it => it.water = 70))?.water == 70
  for code in [
    forged(it => it.water = 69),
    forged(it => it.water = 251),
    forged(it => it.tanks[2].liters = 801),
    forged(it => it.tanks[1].capacity = 2001),
    forged(it => it.tanks[1].wine = :syrah),
    forged(it => it.tanks[2].wine = :water),
    forged(it => it.tanks[0].liters = 49),
    forged(it => it.sediment = 201),
    forged(it => it.sediment = -1),
    forged(it => it.source = 1),
    forged(it => it.source = 3),
    forged(it => it.outlet = 5),
    forged(it => it.leftover = :syrah),
    forged(it => it.name = ""),
    forged(it => it.name = " Padded"),
    forged(it => it.name = "n".repeat(41)),
  ] {
    expect read_code(code) is none
  }
}
