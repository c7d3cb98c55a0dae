// Checks that new names still say what their files cut. Each name is known by how it was made.
import random
import ./machines { Machine }
import ./samples { advice_for, file, pick, tree_of }
import ./survey { find_risks }

const labels: List<Text> = ["op", "ball", "depth", "stockallowance"]
const numbers: List<Text> = ["1", "6", "10", "12mm", "+2", "6_10"]

// "%" stands for the number.
const joinings: List<Text> = ["_%", " %", "-%", " #%", " (%)", "%"]

// The phrases are plain words, and numbers with their labels.
data Cut { phrases: List<Text>, revision: Int = 1 }

fn Cut.name(self) -> Text { "4471_{@phrases.join("_")}_r{@revision}.nc" }

// The files have the same few phrases, but for their numbers.
fn draw_cuts(edit rng: random.Rng) -> List<Cut> {
  sized = rng.sample(labels, 1 + rng.below(3)).map(label => label + pick(edit rng, joinings))
  var forms = rng.sample<Text>(["pump", "housing", "cope"], rng.below(4)) + sized
  rng.shuffle(edit forms)

  var cuts = List<Cut>()
  for _ in 0..=rng.below(4) {
    phrases = forms.map(form => form.replace("%", pick(edit rng, numbers)))
    cuts.push_unique(Cut { phrases, revision: 1 + rng.below(2) })
  }

  cuts
}

fn draw_machine(edit rng: random.Rng) -> Machine {
  max_name_length = if rng.below(2) == 0 { none } else { some(rng.between(24, 48)) }
  Machine { name: "mill", columns: rng.between(6, 24), max_name_length }
}

// Returns each file that gets a new name, with that name.
fn renames(machine: Machine, cuts: [Cut]) -> List<(Cut, Text)> {
  advice = advice_for([machine], cuts.map(cut => file(cut.name())))
  expect advice.unsolved.is_empty() or machine.max_name_length is not none

  advice.naming.suggested.map((at, name) => {
    cut = cuts.first_where(cut => cut.name() == advice.naming.entries[at].name)
    (copy (cut else panic("a naming has only its folder's entries")), copy name)
  })
}

fn has_phrase(name: Str, phrase: Str) -> Bool {
  "_{name.trim_suffix(".nc")}_".contains("_{phrase}_")
}

test "a new name has each number with its label, as they were written" (seed: u32) {
  var rng = random.new(seed)
  for _ in 0..5 {
    for (cut, name) in renames(draw_machine(edit rng), draw_cuts(edit rng)) {
      sizes = cut.phrases.filter(phrase => phrase.bytes.any(byte => byte.is_digit()))
      expect (name, sizes.filter(size => not has_phrase(name, size))) == (name, [])
    }
  }
}

test "names that differ only in the order of their words lose none" (seed: u32) {
  var rng = random.new(seed)
  words: List<Text> = ["pump", "housing", "with", "core", "without", "riser", "op_1"]
  for _ in 0..5 {
    first = Cut { phrases: rng.sample(words, rng.between(2, words.size)) }
    second = Cut { phrases: rng.sample(first.phrases, first.phrases.size) }
    if first == second { continue }

    others = if rng.below(2) == 0 { [] } else { [Cut { ..first, revision: 2 }][..] }
    for (cut, name) in renames(draw_machine(edit rng), [first, second] + others) {
      if cut.revision != 1 { continue }
      expect (name, cut.phrases.filter(word => not has_phrase(name, word))) == (name, [])
    }
  }
}

const plain_sizes: List<Text> = ["5", "0.5", "0.7", "12.5", "12.7", "13.5", "1,5", "1,7", "2,5"]
const signed_sizes: List<Text> = ["-5", "-0.5", "-0.7", "-1,5", ".5", ".25", "-.5", "-.25"]

// The last two sizes have no word before them.
const size_forms: List<Text> = [
  "4471_ballendmill%mm_r1",
  "4471_stock_%_r1",
  "4471 stockallowance %mm r1",
  "4471_pump_housing_r1_%in",
  "pump_housing_4471 %_cope",
]

// Sizes that are next to each other in those lists often start alike.
fn draw_sized_stems(edit rng: random.Rng, count: Size) -> List<Text> {
  form = pick(edit rng, size_forms)
  sizes = if form.contains("l%") { plain_sizes } else { plain_sizes + signed_sizes }
  first = rng.below(sizes.size - count + 1)
  sizes[first..first + count].map(size => form.replace("%", size))
}

fn numbers_in(name: Str) -> Set<Text> {
  runs = name.trim_suffix(".nc").bytes.split_where(byte => byte is not '0'..='9' | '-' | '.' | ',')
  Set.of(runs.filter(run => not run.is_empty()).map(run => run.utf8_lossy()))
}

test "a new name has just the old one's numbers, and doesn't start with a sign or a point" (
  seed: u32,
) {
  var rng = random.new(seed)
  for _ in 0..20 {
    machine = draw_machine(edit rng)
    stems = draw_sized_stems(edit rng, rng.between(1, 4))
    advice = advice_for([machine], stems.map(stem => file("{stem}.nc")))
    expect advice.unsolved.is_empty() or machine.max_name_length is not none

    for at, name in advice.naming.suggested {
      expect (name, numbers_in(name)) == (name, numbers_in(advice.naming.entries[at].name))
      expect name[0] is not '-' | '.'
    }
  }
}

test "a hidden file is no spare of one that has another size" (seed: u32) {
  var rng = random.new(seed)
  machine = Machine { name: "mill", columns: 64, extensions: ["nc"] }
  stems = draw_sized_stems(edit rng, 8)
  names = stems[1..].map(stem => "{stem}.nc") + ["{stems[0]}.tap"]
  found = find_risks([machine], tree_of(names.map(name => name[..])), _ => Map()).risks
  expect (stems[0], found.map(risk => risk.danger.name)) == (stems[0], ["invisible_job"])
}
