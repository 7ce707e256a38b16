import random
import ./rules { Procedure }
import ./samples { burn_out, event, hour, hours, kitchen_with, numbered, owned, rented }

test "a supervisor can't be listed twice, even in another spelling" {
  var kitchen = kitchen_with([], [])
  kitchen.supervisors.push(Supervisor { name: "levi ", available: [] })
  expect kitchen.validate() fails :repeated_name("levi ")
}

test "a lot or an event can't be listed twice" {
  expect kitchen_with([owned("A", :meat), rented("A", :meat)], []).validate() fails :repeated_name(
    "A"
  )

  katz = event("Katz", 1, hours(0, 5), [])
  expect kitchen_with([], [katz, katz]).validate() fails :repeated_name("Katz")
}

test "an event may begin as the plan starts, but no earlier" {
  kitchen_with([], [event("Katz", 1, hours(0, 5), [])]).validate()
  expect kitchen_with([], [event("Katz", 1, hours(-1, 5), [])])
    .validate() fails :event_before_start("Katz")
}

test "a lot's entries have to be within it, and can touch but not overlap" {
  lot = each(owned("A", :meat, 5), rented("A", :meat, 5))
  with_entries = [numbered(4, 5), numbered(1, 3)]
  kitchen_with([Lot { ..lot, pieces: with_entries }], []).validate()
  expect kitchen_with([Lot { ..lot, pieces: [numbered(5, 6)] }], [])
    .validate() fails :no_such_piece("A")

  again = each(numbered(1, 1), numbered(2, 2), numbered(3, 4), numbered(4, 5), numbered(1, 5))
  expect kitchen_with([Lot { ..lot, pieces: with_entries + [again] }], [])
    .validate() fails :repeated_piece("A")
}

test "a rental's entry can't give a status, even the lot's own, or a last use" {
  entry = each(
    Difference { ..numbered(1, 1), status: :meat },
    Difference { ..numbered(1, 1), idle_since: hour(0) },
  )

  expect kitchen_with([Lot { ..rented("R", :meat), pieces: [entry] }], [])
    .validate() fails :rental_differs("R")
}

// Direction marks, joiners, a soft hyphen, a byte order mark, a variation selector, a filler, a tag
// and some controls.
const invisibles = "\u{200e}\u{200f}\u{61c}\u{202a}\u{202c}\u{202e}\u{2066}\u{2069}\u{200b}\u{200c}"
  + "\u{200d}\u{2060}\u{34f}\u{ad}\u{feff}\u{fe0f}\u{3164}\u{e0041}\u{fff9}\u{0}\u{7f}"

const spaces = " \t\n\u{85}\u{a0}\u{1680}\u{2003}\u{2009}\u{2028}\u{202f}\u{205f}\u{3000}"

fn some_of(edit rng: random.Rng, choices: Str, least: Size = 0) -> Text {
  chars = choices.char_list()
  List.filled_by(least + rng.below(3), _ => "{chars[rng.below(chars.size)]}").join("")
}

// Another way to type a name, which looks no different but for the widths of its spaces.
fn disguised(edit rng: random.Rng, name: Str) -> Text {
  var typed = some_of(edit rng, spaces + invisibles)
  for char in name.chars {
    if char == ' ' {
      typed.add(some_of(edit rng, spaces + invisibles) + some_of(edit rng, spaces, least: 1))
    } else {
      typed.push_char(char)
    }

    typed.add(some_of(edit rng, invisibles))
  }

  typed + some_of(edit rng, spaces + invisibles)
}

type Named = supervisors | lots | events | procedures

fn Named.kitchen(self, names: [Text]) -> Kitchen {
  var kitchen = kitchen_with([], [])
  match self {
    :supervisors => kitchen.supervisors = names.map(name => Supervisor { name })
    :lots => kitchen.lots = names.map(name => owned(name, :meat))
    :events => kitchen.events = names.map(name => event(name, 1, hours(0, 5), []))
    :procedures =>
      kitchen.rules.procedures = names.map(name => Procedure { ..burn_out(:meat, :dairy), name })
  }

  kitchen
}

fn refusal(kitchen: Kitchen) -> Text? {
  kitchen.validate() catch e { return "{e}" }
  none
}

test "however names are typed, they're refused just if they look the same or show nothing" {
  // Each row is one name as a reader sees it.
  looks: List<List<Text>> = [
    [""],
    ["Levi", "LEVI"],
    ["Le vi"],
    ["Rabbi Levi"],
    ["Rene"],
    ["Ren\u{e9}", "Rene\u{301}"],
    ["הרב לוי"],
    ["הרב לֵוִי"],
  ]
  named = each(Named.all)
  for seed in 0..2000 {
    var rng = random.new(u64(seed))
    rows = List.filled_by(1 + rng.below(2), _ => looks[rng.below(looks.size)])
    names = rows.map(row => disguised(edit rng, row[rng.below(row.size)]))
    found = refusal(named.kitchen(names))
    if rows.has(looks[0]) {
      expect found is some(message) and message.contains("name")
    } else if rows.size == 2 and rows[0] == rows[1] and named != :procedures {
      expect found == "\"{names[1]}\" is listed twice"
    } else {
      expect found is none
    }
  }
}
