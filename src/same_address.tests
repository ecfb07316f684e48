import calls { Edit }
import random
import test_tabs { BrowserTab, css, wait }
import unicode
import server/scenarios { TestClient, kill, start }
import ../share/plan { name_key }
import ../share/samples { checking_rule, plan_of, two_exit_hall }
import ./helpers/accounts { joined, signed_in }
import ./helpers/screens { choose_from_menu, enter, pick, verdict, warnings }
import ./helpers/server_calls { application_of, drafted, rule_on, save, send_in, set_rule }
import ./main { play }
import ./worksheet { Address, Outcome, Premises }
import ./worksheets

// ## Which addresses are the same

test "case doesn't matter in any alphabet, and other marks do" {
  expect address_key("Hauptstraße 3, Étage") == address_key("HAUPTSTRASSE 3 e\u{301}tage")
  for other in [
    "1-4 Mill Lane", "1/4 Mill Lane", "1;4 Mill Lane", "14 Mill Lane", "1 4 Míll Lane",
  ] {
    expect address_key(other) != address_key("1.4 Mill Lane")
  }

  expect address_key("St John's") != address_key("St John’s")
}

test "every letter is the same as its capital and its small form, by any language's rules" {
  // Turkish and Azerbaijani pair these. Unicode's own pairs are for the other languages.
  var pairs: List<(Text, Text)> = [("i", "İ"), ("ı", "I")]
  for code in 0..0x2_0000 {
    letter = Char.of(code) else continue
    if not unicode.is_upper(letter) and not unicode.is_lower(letter) { continue }
    for other in [unicode.upper("{letter}"), unicode.lower("{letter}")] {
      pairs.push(("{letter}", copy other))
    }
  }

  for (a, b) in pairs {
    for written in [copy b, unicode.nfd(b)] {
      expect address_key("1 x{a}x") == address_key("1 x{written}x")
    }
  }
}

test "of the Latin letters, only the four i's are i, and rooms' names still tell them apart" {
  var same = ""
  for code in 0x41..0x250 {
    if address_key("{Char(code)}") == address_key("i") { same.push_char(Char(code)) }
  }

  expect same == "Iiİı"
  expect name_key("İ") != name_key("i") and name_key("ı") != name_key("I")
}

const words: [Str] = ["1", "4", "14", "mill", "lane", "milllane", "ln"]

const separators: [Str] = [
  ",",
  ".",
  " ",
  "\t",
  "\n",
  "\u{a0}",
  "\u{2009}",
  "\u{200b}",
  "\u{202f}",
  "\u{3000}",
  "\u{feff}",
]

// Writes the words in any case, with any separators between them and at either end.
fn spelled(chosen: [Str], seed: Int) -> Text {
  var rng = random.new(seed), address = ""
  for i in 0..=chosen.size {
    least = if 0 < i < chosen.size { 1 } else { 0 }
    for _ in 0..least + rng.below(3) { address.add(separators[rng.below(separators.size)]) }
    word = chosen.get(i) else break
    address.add(if rng.below(2) == 0 { word.upper_ascii() } else { Text(word) })
  }

  address
}

test "addresses are the same just when their words are" (a: List<u8>, b: List<u8>, seed: u32) {
  (first, second) = (a.map(n => words[n % words.size]), b.map(n => words[n % words.size]))
  key = address_key(spelled(first, seed))
  for other in [copy first, first.reversed(), second] {
    expect (address_key(spelled(other, Int(seed) + 1)) == key) == (other == first)
  }
}

// ## Through the page

// It passes, so it can be approved.
const hall = two_exit_hall(40)

// Plays a scene with Ann and an inspector, who has set the rule.
fn play_with_ann(scene: fn(TestClient, TestClient)) {
  play(() => {
    admin = signed_in("admin")
    set_rule(admin, checking_rule)
    scene(joined("ann"), admin)
  })
}

fn move_to(client: TestClient, id: Str, address: Address) {
  premises = application_of(client, id).premises
  change = Edit.of(premises, Premises { ..premises, address })
  _ = client.send(Server.worksheets.set_premises(id, change))
}

// Each line under the heading, which is there just when there are some.
fn listed(tab: BrowserTab) -> List<Text> {
  lines = tab.texts(css(".same-address :is(li, p)"))
  expect tab.is_visible("Also at this address") != lines.is_empty()
  lines
}

test "a worksheet and its copy list each other, but not on paper" with scenarios, test_tabs {
  play_with_ann((ann, _) => {
    id = drafted(ann, hall, name: "Tango Hall")
    tab = ann.open_tab("/worksheets/{id}")
    expect listed(tab).is_empty()

    choose_from_menu(tab, "Make a copy")
    pick(tab, "Room 1")
    enter(tab, "Occupants", "45")
    expect listed(tab) == ["Tango Hall Draft 40 people"]
    tab.set_printing(true)
    expect not tab.is_visible(css(".same-address")) and tab.is_visible(css(".verdict"))
    tab.set_printing(false)

    tab.click(css(".same-address a"))
    expect tab.address() == "/worksheets/{id}" and tab.texts(css("h1")) == ["Tango Hall"]
    expect listed(tab) == ["Tango Hall (copy) Draft 45 people"]
    tab.set_printing(true)
    expect not tab.is_visible(css(".same-address"))
  })
}

test "only an address with the same words in the same order is listed" with scenarios, test_tabs {
  play_with_ann((ann, _) => {
    id = drafted(ann, hall, name: "Tango Hall", address: "14 Mill Lane, ground floor")
    addresses: List<Address> = [
      "14 MILL LANE ground floor.",
      "14  Mill Lane,ground floor",
      "14 Mill Ln, ground floor",
      "14 Mill Lane",
      "114 Mill Lane, ground floor",
      "14 MillLane, ground floor",
      "Ground floor, 14 Mill Lane",
    ]

    for i, address in addresses {
      _ = drafted(ann, hall, name: "Hall {i + 1}", address: address)
    }

    expect listed(ann.open_tab("/worksheets/{id}"))
      == ["Hall 2 Draft 40 people", "Hall 1 Draft 40 people"]
  })
}

test "in an address, the Turkish i's are one letter, and other accents still count"
    with scenarios, test_tabs {
  play_with_ann((ann, admin) => {
    bo = joined("bo")
    tango = drafted(ann, two_exit_hall(150), name: "Tango Hall", address: "5 Bağdat Caddesi")
    send_in(ann, tango)
    rule_on(admin, tango, :denied)
    salsa = drafted(bo, hall, name: "Salsa Loft", address: "5 BAĞDAT CADDESİ")
    send_in(bo, salsa)
    expect listed(admin.open_tab("/office/{salsa}")) == ["Tango Hall ann Denied 150 people"]

    _ = drafted(ann, hall, name: "Plain", address: "3 Isik Sokak")
    pairs: List<(Address, Address)> = [
      ("12 İstiklal Caddesi", "12 istiklal caddesi"),
      ("3 Işık Sokak", "3 IŞIK SOKAK"),
    ]
    for (first, second) in pairs {
      (a, b) = (
        drafted(ann, hall, name: "A", address: first),
        drafted(ann, hall, name: "B", address: second),
      )
      expect listed(ann.open_tab("/worksheets/{a}")) == ["B Draft 40 people"]
      expect listed(ann.open_tab("/worksheets/{b}")) == ["A Draft 40 people"]
    }
  })
}

test "two windows keep up as a copy moves away, comes back and is deleted"
    with scenarios, test_tabs {
  play_with_ann((ann, _) => {
    id = drafted(ann, hall, name: "Tango Hall", address: "14 Mill Lane, ground floor")
    original = ann.open_tab("/worksheets/{id}")
    copied = ann.open_tab("/worksheets/{ann.send(Server.worksheets.duplicate(id))}")
    for (address, count) in [("14 Mill Lane, first floor", 0), ("14 Mill Lane, ground floor", 1)] {
      choose_from_menu(copied, "Change name or address")
      copied.type("Address and floor", address)
      copied.click("Save")
      wait(2s)
      expect listed(original).size == count and listed(copied).size == count
    }

    choose_from_menu(copied, "Delete draft")
    copied.click("Delete")
    wait(2s)
    expect listed(original).is_empty()
  })
}

test "her list has her own working copies, in the order that she changed them"
    with scenarios, test_tabs {
  play_with_ann((ann, admin) => {
    (returned, denied) = (
      drafted(ann, hall, name: "Returned hall"),
      drafted(ann, two_exit_hall(150), name: "Denied hall"),
    )
    for id in [copy returned, copy denied] { send_in(ann, id) }
    _ = drafted(ann, two_exit_hall(0), name: "Empty hall")
    rule_on(admin, returned, :returned)
    save(ann, returned, plan_of([1_200, 34], []))
    rule_on(admin, denied, :denied)
    tab = ann.open_tab("/worksheets/{drafted(ann, hall, name: "Tango Hall")}")
    expect listed(tab) == [
      "Returned hall Returned 1,234 people",
      "Empty hall Draft 0 people",
      "Denied hall Denied 150 people",
    ]

    move_to(ann, returned, "2 Quay Street")
    wait(2s)
    expect listed(tab) == ["Empty hall Draft 0 people", "Denied hall Denied 150 people"]
  })
}

test "she isn't told of anyone else's worksheet, even if she's an inspector"
    with scenarios, test_tabs {
  play_with_ann((ann, admin) => {
    bo = joined("bo")
    _ = drafted(bo, hall, name: "Rumba Room")
    send_in(bo, drafted(bo, hall, name: "Salsa Loft"))
    for client in [ann, admin] {
      tab = client.open_tab("/worksheets/{drafted(client, hall, name: "Tango Hall")}")
      expect listed(tab).is_empty()
      tab.click("Submit for inspection")
      expect warnings(tab).is_empty()
    }
  })
}

fn halls_down(from: Int, to: Int, details: Str) -> List<Text> {
  List.filled_by(from - to + 1, i => "Hall {from - i} {details} 40 people")
}

test "the latest ten are listed, and the rest are counted" with scenarios, test_tabs {
  play_with_ann((ann, admin) => {
    id = drafted(ann, hall, name: "Hall 1")
    send_in(ann, id)
    (tab, case) = (ann.open_tab("/worksheets/{id}"), admin.open_tab("/office/{id}"))
    for number in 2..=11 { send_in(ann, drafted(ann, hall, name: "Hall {number}")) }
    wait(2s)
    expect listed(tab) == halls_down(11, 2, "Submitted")
    expect listed(case) == halls_down(11, 2, "ann Submitted")

    for number in 12..=13 { send_in(ann, drafted(ann, hall, name: "Hall {number}")) }
    wait(2s)
    expect listed(tab) == halls_down(13, 4, "Submitted") + ["and 2 more"]
    expect listed(case) == halls_down(13, 4, "ann Submitted") + ["and 2 more"]
  })
}

// ## Submitting

const already_waiting = "Another worksheet for this address is already waiting for an inspector."

test "she's warned that another is waiting, and both can still be approved"
    with scenarios, test_tabs {
  play_with_ann((ann, admin) => {
    tab = ann.open_tab("/worksheets/{drafted(ann, hall, name: "Tango Hall")}")
    tab.click("Submit for inspection")
    expect warnings(tab).is_empty()
    tab.click("Submit")

    choose_from_menu(tab, "Make a copy")
    expect listed(tab) == ["Tango Hall Submitted 40 people"]
    tab.click("Submit for inspection")
    expect warnings(tab) == [already_waiting]
    tab.click("Submit")

    sheets = ann.send(Server.worksheets.list())
    expect sheets.map(it => it.status) == [Status.submitted, :submitted]
    for sheet in sheets {
      expect verdict(ann.open_tab("/worksheets/{sheet.id}"))
        == ["Everyone can get out", "40", "40", "0"]
      rule_on(admin, sheet.id, :approved)
    }

    choose_from_menu(tab, "Make a copy")
    expect listed(tab) == ["Tango Hall (copy) Approved 40 people", "Tango Hall Approved 40 people"]
    tab.click("Submit for inspection")
    expect warnings(tab).is_empty()
  })
}

test "the warning covers one that's past the first ten, until it's decided"
    with scenarios, test_tabs {
  outcome = each(Outcome.approved, :returned, :denied)
  play_with_ann((ann, admin) => {
    send_in(ann, drafted(ann, hall, name: "Elsewhere", address: "2 Quay Street"))
    waiting = drafted(ann, hall, name: "Oldest")
    send_in(ann, waiting)
    for _ in 0..10 { _ = drafted(ann, hall, name: "Hall") }
    tab = ann.open_tab("/worksheets/{drafted(ann, hall, name: "Tango Hall")}")
    expect listed(tab) == List.filled(10, Text("Hall Draft 40 people")) + ["and 1 more"]
    tab.click("Submit for inspection")
    expect warnings(tab) == [already_waiting]

    rule_on(admin, waiting, outcome)
    wait(2s)
    expect warnings(tab).is_empty()
    tab.click("Submit")
    expect tab.texts(css(".sheet-header .badge")) == ["Submitted"]
  })
}

// ## The inspector's screen

test "an inspector sees that another applicant was denied, and can still approve"
    with scenarios, test_tabs {
  play_with_ann((ann, admin) => {
    bo = joined("bo")
    tango =
      drafted(ann, two_exit_hall(150), name: "Tango Hall", address: "14 Mill Lane, ground floor")
    send_in(ann, tango)
    rule_on(admin, tango, :denied)
    salsa = drafted(bo, hall, name: "Salsa Loft", address: "14 mill lane ground floor")
    send_in(bo, salsa)
    kill()
    start([])

    tab = admin.open_tab("/office/{salsa}")
    expect listed(tab) == ["Tango Hall ann Denied 150 people"]
    tab.click(css(".same-address a"))
    expect tab.address() == "/office/{tango}" and tab.texts(css("h1")) == ["Tango Hall"]
    expect listed(tab) == ["Salsa Loft bo Submitted 40 people"]
    tab.set_printing(true)
    expect not tab.is_visible(css(".same-address")) and tab.is_visible(css(".verdict"))
    tab.set_printing(false)

    tab.click(css(".same-address a"))
    tab.click("Approve")
    tab.click("Yes, approve")
    expect tab.texts(css(".sheet-header .badge")) == ["Approved"]
  })
}

test "an inspector's list has no draft, and a returned worksheet as it was submitted"
    with scenarios, test_tabs {
  play_with_ann((ann, admin) => {
    (returned, waiting) =
      (drafted(ann, two_exit_hall(150), name: "Tango Hall"), drafted(ann, hall, name: "Salsa Loft"))
    for id in [copy returned, copy waiting] { send_in(ann, id) }
    for client in [copy ann, copy admin] { _ = drafted(client, hall, name: "Rumba Room") }
    rule_on(admin, returned, :returned)
    tabs = [admin.open_tab("/office/{waiting}"), admin.open_tab("/office/{returned}")]

    save(ann, returned, two_exit_hall(45))
    move_to(ann, returned, "2 Quay Street")
    wait(2s)
    expect listed(tabs[0]) == ["Tango Hall ann Returned 150 people"]
    expect listed(tabs[1]) == ["Salsa Loft ann Submitted 40 people"]

    send_in(ann, returned)
    wait(2s)
    expect listed(tabs[0]).is_empty() and listed(tabs[1]).is_empty()
  })
}

test "an inspector's list is ordered by submissions and decisions, and not by edits"
    with scenarios, test_tabs {
  play_with_ann((ann, admin) => {
    ids = ["A", "B", "C", "D"].map(name => drafted(ann, hall, name: name))
    for id in ids.reversed() { send_in(ann, id) }
    tab = admin.open_tab("/office/{ids[0]}")
    names = css(".same-address a")
    expect tab.texts(names) == ["B", "C", "D"]

    rule_on(admin, ids[2], :returned)
    rule_on(admin, ids[3], :denied)
    save(ann, ids[2], two_exit_hall(45))
    wait(2s)
    expect tab.texts(names) == ["D", "C", "B"]

    send_in(ann, ids[2])
    wait(2s)
    expect tab.texts(names) == ["C", "D", "B"]
  })
}

test "both lists fit a phone, with the longest name" with scenarios, test_tabs {
  play_with_ann((ann, admin) => {
    ids = ["Tango Hall", "W".repeat(80)].map(name => drafted(ann, two_exit_hall(9_999), name: name))
    for id in ids { send_in(ann, id) }
    for tab in [ann.open_tab("/worksheets/{ids[0]}"), admin.open_tab("/office/{ids[0]}")] {
      tab.resize(360, 740)
      expect listed(tab).size == 1 and not tab.overflows_horizontally(css("html"))
    }
  })
}
