// The other worksheets for an address. Nothing here is given the State, so each screen lists and
// counts only what its query could open.
import unicode
import ../share/plan { name_key }
import ./worksheet { Status }

// Two addresses are the same if they have the same key.
pub fn address_key(address: Str) -> Text {
  key = unicode.nfd(name_key(address.replace(",", " ").replace(".", " ")))

  // Which of i, ı, I and İ are a pair depends on the language, so they're all one letter. By now an
  // İ is an i and then a dot.
  key.replace("ı", "i").replace("i\u{307}", "i")
}

pub data OtherWorksheet {
  key id: Text,
  name: Text,
  applicant: Text? = none,  // Only on an inspector's screen.
  status: Status,
  occupants: Int,
  changed_at: Moment,
}

// `more` is how many didn't fit in `latest`. The one that's waiting may be among those.
pub data Others { latest: List<OtherWorksheet>, more: Int, is_one_waiting: Bool }

const max_listed = 10

pub fn Others.new(found: [OtherWorksheet]) -> Others {
  claim result.latest.size == min(found.size, 10) and result.more == found.size - result.latest.size
  claim every it in result.latest { found.has(it) }
  claim if result.more == 0 {
    every it in found { result.latest.has(it) }
  }

  claim every i in 1..result.latest.size {
    result.latest[i - 1].changed_at >= result.latest[i].changed_at
  }

  // None that's left out was changed later than one that's listed.
  claim every it in found {
    result.latest.has(it) or result.latest.all(listed => listed.changed_at >= it.changed_at)
  }

  var latest = found.sorted_by(it => it.changed_at).reversed()
  latest.truncate(max_listed)
  Others {
    more: found.size - latest.size,
    latest,
    is_one_waiting: found.any(it => it.status is :submitted),
  }
}
