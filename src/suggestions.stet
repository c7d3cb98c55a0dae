// Searches for names to suggest in one folder. The plan has the last word on each.
import ./cut_revisions { cuts_revision, cuts_revision_letter }
import ./machines { Machine }
import ./plans { Look, Plan, Refusal, looks_of }
import ./tree { Entry }
import ./wording { Draft, Style, reword }

// Names that are still alike after a round differ in fewer ways, so another round may part them.
// A round can settle as little as one name, so going on until none does could take quadratic time.
const rewording_rounds = 3

// These can't be mistaken for a digit, or for the start of a pattern number or a revision.
const tag_letters = "ABCDEFGHJKLMNSTUWXYZ"

// A name that starts with these keeps them, since they're a common way to hide a file.
const hiding_marks = ascii_set("._")

// `unsolved` has the positions of the entries that need a new name, and got none.
pub data Advice { plan: Plan, unsolved: List<Int> }

pub fn advise(machines: [Machine], entries: [Entry]) -> Advice {
  var plan = Plan.new(machines, entries.sorted_by(entry => entry.name))
  var groups = troubled_groups(plan)
  for _ in 0..rewording_rounds {
    settled = plan.suggested.size
    for group in groups { reword_group(edit plan, group) }
    if plan.suggested.size == settled { break }
    groups = troubled_groups(plan)
  }

  var next_tag = 0
  for group in groups { tag_group(edit plan, group, edit next_tag) }

  unsolved = troubled_groups(plan).flat_map(group => group.filter(at => needs_name(plan, at)))
  Advice { plan, unsolved: Set.of(unsolved).keys().sorted() }
}

// The machines that haven't room for the whole folder. No name mends that, and since new names sort
// differently, they can push other files off the screen.
pub fn Advice.overfull_machines(self) -> List<Machine> {
  @plan.machines.filter(machine => {
    machine.max_rows is some(limit)
      and @plan.entries.count(entry => machine.could_list(entry)) > limit
  })
}

pub fn Advice.is_empty(self) -> Bool { @plan.suggested.is_empty() and @unsolved.is_empty() }

fn needs_name(plan: Plan, at: Int) -> Bool {
  plan.entries[at].is_work and not plan.suggested.has(at)
}

// Whether a name is too long to be listed, or has its revision cut short.
fn is_bad_alone(machine: Machine, entry: Entry) -> Bool {
  machine.could_list(entry) and (machine.filter(entry) is not none or cuts_revision(machine, entry))
}

// Among the entries with no suggestion, finds those that look alike or are bad by themselves.
// Rows past a machine's last count too, since they'll show once the folder is thinned out. The
// largest group comes first, since names that suit it usually suit the groups inside it.
fn troubled_groups(plan: Plan) -> List<List<Int>> {
  var groups = Set<List<Int>>()
  for machine in plan.machines {
    var by_row = Map<(Bool, Text), List<Int>>()
    for at, entry in plan.entries {
      if plan.suggested.has(at) or not machine.could_list(entry) { continue }
      by_row.get_or_insert(machine.row(entry), []).push(at)
    }

    for _, group in by_row {
      if group.size > 1 or is_bad_alone(machine, plan.entries[group[0]]) { groups.add(group) }
    }
  }

  groups.keys().sorted_by(group => -group.size)
}

data Proposal { at: Int, name: Text }

// Uses one style for the whole group, so that its names read alike.
fn reword_group(edit plan: Plan, group: [Int]) {
  // A group that has lost a member may be no trouble now. If it is, the next round finds it.
  if group.any(at => plan.suggested.has(at)) { return }

  wanted = group.count(at => needs_name(plan, at))
  var best = List<Proposal>(), best_score = (0, 0)
  for style in Style.all {
    if best_score == (wanted, wanted) { break }
    proposals = propose(plan, group, style)
    score = (proposals.size, proposals.count(proposal => not proposal.loses_letter(plan)))
    if score > best_score {
      best = proposals
      best_score = score
    }
  }

  for proposal in best { _ = plan.offer(proposal.at, proposal.name) }
}

// Returns the names in this style that the plan would take, and that no other of them looks like.
fn propose(plan: Plan, group: [Int], style: Style) -> List<Proposal> {
  drafts = reword(group.map(at => plan.entries[at]), style)
  var proposals = List<Proposal>(), counts = Map<Look, Int>()
  for member, at in group {
    if not needs_name(plan, at) { continue }
    proposal = Proposal { at, name: shortened(plan, at, "", drafts[member]) }
    for look in proposal.looks(plan) { counts.increment(look) }
    if plan.refusal(at, proposal.name) is none { proposals.push(proposal) }
  }

  proposals.filter(proposal => proposal.looks(plan).all(look => counts.get(look) == 1))
}

fn Proposal.looks(self, plan: Plan) -> List<Look> {
  looks_of(plan.machines, @name, plan.entries[@at].is_folder())
}

fn shortened(plan: Plan, at: Int, prefix: Str, take draft: Draft) -> Text {
  old_name = plan.entries[at].name
  lead = old_name[..old_name.skip(0, hiding_marks)]
  loop {
    name = lead + prefix + draft.text()
    if plan.fits(at, name) or not draft.drop_last_word() { return name }
  }
}

// Whether a screen would show r2b as r2. That's allowed, but another order is better.
fn Proposal.loses_letter(self, plan: Plan) -> Bool {
  renamed = Entry { ..plan.entries[@at], name: @name }
  plan.machines.any(
    machine => machine.could_list(renamed) and cuts_revision_letter(machine, renamed)
  )
}

// The last resort, for names with no difference that fits on a screen, is a letter in front.
fn tag_group(edit plan: Plan, group: [Int], edit next_tag: Int) {
  // Each old or new name can block a tag on each machine, and one on the disk. If more tags than
  // that are taken, some screen is too narrow to tell them apart.
  last_tag = 2 * plan.entries.size * (plan.machines.size + 1)
  drafts = reword(group.map(at => plan.entries[at]), :words_first)
  for member, at in group {
    var skipped = 0  // A tag that doesn't suit this entry is left for the next.
    while needs_name(plan, at) and next_tag <= last_tag and skipped < tag_letters.size {
      letters = tag(next_tag + skipped)
      var refusal = offer_tagged(edit plan, at, letters, drafts[member])
      if refusal == :unsuitable {
        refusal = plan.offer(at, "{letters}_{plan.entries[at].name}")
      }

      if refusal is none | some(:taken) { next_tag += 1 } else { skipped += 1 }
    }
  }
}

// Lengthens the tag, if need be, to push a revision that's cut short right off the screen.
fn offer_tagged(edit plan: Plan, at: Int, take letters: Text, draft: Draft) -> Refusal? {
  loop {
    refusal = plan.offer(at, shortened(plan, at, "{letters}_", copy draft))
    if refusal != :cut_short { return refusal }
    letters.push(letters[0])
  }
}

// Counts A to Z, then AA, BA and so on, since a screen shows the first letter best.
fn tag(number: Int) -> Text {
  var letters = "", left = number
  while left >= 0 {
    letters.push(tag_letters[left % tag_letters.size])
    left = left / tag_letters.size - 1
  }

  letters
}
