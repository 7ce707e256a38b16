// Which names are refused, and how the others are printed and saved.
import random
import server/scenarios { run_command }
import ./handover { carry_forward }
import ./inputs { Input, LotInput, SupervisorInput, booking, january, need, tuesdays, week }
import ./kitchen { Kitchen, Supervisor }
import ./kitchen_file { parse }
import ./main { printed, with_tool }
import ./rules { Procedure }
import ./samples { burn_out, event, hours, kitchen_with, owned, rented }

test "a supervisor can't be listed twice, even in another spelling" {
  var kitchen = kitchen_with([], [])
  kitchen.supervisors.push(Supervisor { name: "levi ", available: [] })
  expect kitchen.validate() fails :repeated_name("levi ")
}

test "a lot or an event can't be listed twice" {
  expect kitchen_with([owned("A", :meat), rented("A", :meat)], []).validate() fails :repeated_name(
    "A"
  )

  katz = event("Katz", 1, hours(0, 5), [])
  expect kitchen_with([], [katz, katz]).validate() fails :repeated_name("Katz")
}

// Direction marks, joiners, a soft hyphen, a byte order mark, a variation selector, a filler, a tag
// and some controls.
const invisibles = "\u{200e}\u{200f}\u{61c}\u{202a}\u{202c}\u{202e}\u{2066}\u{2069}\u{200b}\u{200c}"
  + "\u{200d}\u{2060}\u{34f}\u{ad}\u{feff}\u{fe0f}\u{3164}\u{e0041}\u{fff9}\u{0}\u{7f}"

const spaces = " \t\n\u{85}\u{a0}\u{1680}\u{2003}\u{2009}\u{2028}\u{202f}\u{205f}\u{3000}"

fn some_of(edit rng: random.Rng, choices: Str, least: Size = 0) -> Text {
  chars = choices.char_list()
  List.filled_by(least + rng.below(3), _ => "{chars[rng.below(chars.size)]}").join("")
}

// Another way to type a name, which looks no different but for the widths of its spaces.
fn disguised(edit rng: random.Rng, name: Str) -> Text {
  var typed = some_of(edit rng, spaces + invisibles)
  for char in name.chars {
    if char == ' ' {
      typed.add(some_of(edit rng, spaces + invisibles) + some_of(edit rng, spaces, least: 1))
    } else {
      typed.push_char(char)
    }

    typed.add(some_of(edit rng, invisibles))
  }

  typed + some_of(edit rng, spaces + invisibles)
}

type Named = supervisors | lots | events | procedures

fn Named.kitchen(self, names: [Text]) -> Kitchen {
  var kitchen = kitchen_with([], [])
  match self {
    :supervisors => kitchen.supervisors = names.map(name => Supervisor { name })
    :lots => kitchen.lots = names.map(name => owned(name, :meat))
    :events => kitchen.events = names.map(name => event(name, 1, hours(0, 5), []))
    :procedures =>
      kitchen.rules.procedures = names.map(name => Procedure { ..burn_out(:meat, :dairy), name })
  }

  kitchen
}

fn refusal(kitchen: Kitchen) -> Text? {
  kitchen.validate() catch e { return "{e}" }
  none
}

test "however names are typed, they're refused just if they look the same or show nothing" {
  // Each row is one name as a reader sees it.
  looks: List<List<Text>> = [
    [""],
    ["Levi", "LEVI"],
    ["Le vi"],
    ["Rabbi Levi"],
    ["Rene"],
    ["Ren\u{e9}", "Rene\u{301}"],
    ["הרב לוי"],
    ["הרב לֵוִי"],
  ]
  named = each(Named.all)
  for seed in 0..2000 {
    var rng = random.new(u64(seed))
    rows = List.filled_by(1 + rng.below(2), _ => looks[rng.below(looks.size)])
    names = rows.map(row => disguised(edit rng, row[rng.below(row.size)]))
    found = refusal(named.kitchen(names))
    if rows.has(looks[0]) {
      expect found is some(message) and message.contains("name")
    } else if rows.size == 2 and rows[0] == rows[1] and named != :procedures {
      expect found == "\"{names[1]}\" is listed twice"
    } else {
      expect found is none
    }
  }
}

test "a name that differs by a direction mark is a repeat, and one that shows nothing is refused"
    with scenarios {
  (names, message) =
    each<(List<Text>, Text)>((["Levi", "Levi\u{200f}"], "twice"), ([" \u{200f}"], "name"))
  input = Input { supervisors: names.map(name => SupervisorInput { name, weekly: [tuesdays] }) }
  with_tool(() => {
    outcome = run_command("", input: input.json())
    expect outcome.exit_code == 2 and outcome.stdout.is_empty() and outcome.stderr.contains(message)
  })
}

test "a name can't start a line of its own" {
  expect not printed(week.replace(each("wedding", "china", "Levi"), `\nforged`))
    .contains("\nforged")
}

test "the invisible marks that come with pasted Hebrew are left out, wherever a name is printed" {
  name = each("wedding", "china", "Levi", "Burn out", "dish set")
  mark = each(`\u200f`, `\u200e`)
  expect printed(week.replace(name, "חתונה{mark}")) == printed(week.replace(name, "חתונה"))
}

test "a name that's accepted is saved as it was typed, and kinds still match exactly" {
  needs = [need(1, :meat, "oven\u{200f}")]
  bris = booking("Katz\u{200f}  bris", 1, january("20 12:00", "20 23:00"), needs)
  file = parse(Input { owned: [LotInput { kind: "oven" }], events: [bris] }.json())
  carried = carry_forward(file.kitchen, file.kitchen.start)
  expect carried.plan.shortages.map(shortage => shortage.kind) == ["oven\u{200f}"]
  expect file.input_for(carried.next).kitchen.events[0].name == "Katz\u{200f}  bris"
}
