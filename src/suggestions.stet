// Searches for names to suggest in one folder. The naming has the last word on each.
import ./differences { Subject, subjects_by_pattern }
import ./machines { Machine, Shop }
import ./names { name_of }
import ./namings { Look, Naming, looks_of }
import ./tags { grown_tag, hiding_marks_of, nth_tag, tag_letters }
import ./tree { Entry, split_extension }
import ./troubles { Troubles }
import ./wording { Draft, Style, as_written, reword, with_pattern_first }

// Some entry has a suggested name, or needs one.
pub data Advice {
  naming: Naming,
  unsolved: List<Int>,  // the positions of the entries that need a new name, and got none
  suggests_splitting: Bool = false,  // whether a folder for each pattern may allow better names
}

// Whether the naming's claims are about all of these machines, and all of these entries.
pub spec fn Advice.is_for(self, machines: [Machine], entries: [Entry]) -> Bool {
  @naming.machines == machines and is_permutation(@naming.entries, entries)
}

// Returns none if the names are fine.
pub fn advise(shop: Shop, entries: [Entry]) -> Advice? {
  claim if result is some(advice) { advice.is_for(shop.machines, entries) }

  sorted = entries.sorted_by(entry => entry.name)
  troubles = Troubles(shop, sorted)
  if troubles.groups.is_empty() { return none }

  var naming = Naming(shop.machines, sorted), left_over = Map<Int, Draft>()
  for subjects in subjects_by_pattern(naming, troubles) {
    trial = best_trial(naming, subjects)
    for proposal in trial.proposals { _ = naming.offer(proposal.at, proposal.name) }
    for member, subject in subjects {
      if naming.lacks_name(subject.at) { left_over[subject.at] = trial.drafts[member] }
    }
  }

  needing_tags = troubles.remaining(naming)
  offer_tags(edit naming, needing_tags, left_over, rivals: naming.entries.size)

  // The tags may have grown too long to leave room for a pattern number. Rows that show different
  // numbers can share a tag, so each pattern starts again from A.
  if naming.is_mixed {
    for _, kin in needing_tags.group_by(at => name_of(sorted[at]).pattern_key()) {
      offer_tags(edit naming, kin, left_over, rivals: kin.size + tag_letters.size)
    }
  }

  unsolved = troubles.remaining(naming).sorted()
  if naming.suggested.is_empty() and unsolved.is_empty() { return none }

  suggests_splitting = naming.is_mixed and not needing_tags.is_empty()
  Advice { naming, unsolved, suggests_splitting }
}

// The machines that haven't room for the whole folder. No name mends that, and since new names sort
// differently, they can push other files off the screen.
pub fn Advice.overfull_machines(self) -> List<Machine> {
  @naming.machines.filter(machine => {
    machine.max_rows is some(limit)
      and @naming.entries.count(entry => machine.could_list(entry)) > limit
  })
}

data Proposal { at: Int, name: Text }

// How one style does for a pattern.
data Trial {
  drafts: List<Draft>,
  proposals: List<Proposal> = [],  // the names that need no tag
  unserved: List<Int> = [],        // the positions among the drafts of those that do
  staying: List<Int> = [],         // and of those that keep their old name
  flaws: Flaws = Flaws {},
}

// How many names have each flaw, worst first.
data Flaws { nameless: Int = 0, unserved: Int = 0 }

Flaws is Ordered

// Chooses one style for all of a pattern's names, so that their rows read alike.
fn best_trial(naming: Naming, subjects: [Subject]) -> Trial {
  var best = try_drafts(naming, subjects, reword(subjects, Style.all[0]))
  best.count_nameless(naming, subjects)
  for style in Style.all[1..] {
    if best.flaws == Flaws {} { break }
    drafts = reword(subjects, style)
    if drafts == best.drafts { continue }

    var trial = try_drafts(naming, subjects, drafts)
    if trial.flaws >= best.flaws { continue }  // Counting the nameless can only make it worse.
    trial.count_nameless(naming, subjects)
    if trial.flaws < best.flaws { best = trial }
  }

  // Any order may change how a name is read, as it would make "R5" the revision of "R5_ball_r3".
  if best.flaws.nameless == subjects.size {
    best.drafts = subjects.map(subject => {
      entry = naming.entries[subject.at]
      as_written(if naming.is_mixed { with_pattern_first(entry) } else { entry.name })
    })
  }

  best
}

fn try_drafts(naming: Naming, subjects: [Subject], take drafts: List<Draft>) -> Trial {
  candidates =
    List.filled_by(subjects.size, member => candidate_for(naming, subjects[member], drafts[member]))
  var counts = Map<Look, Int>()
  for candidate in candidates {
    for look in candidate.looks { counts.increment(look) }
  }

  var trial = Trial { drafts }
  for member, candidate in candidates {
    proposal = candidate.proposal
    is_distinct = candidate.looks.all(look => counts.get(look) == 1)
    if is_distinct and candidate.stays {
      trial.staying.push(member)
    } else if is_distinct and naming.refusal(proposal.at, proposal.name) is none {
      trial.proposals.push(proposal)
    } else {
      trial.flaws.unserved += 1
      trial.unserved.push(member)
    }
  }

  trial
}

// Counts the names that a tag won't help.
fn Trial.count_nameless(edit self, naming: Naming, subjects: [Subject]) {
  nameless = @unserved.filter(member => no_tag_suits(naming, subjects[member].at, @drafts[member]))
  @flaws.nameless = nameless.size
  if not naming.is_mixed { return }

  // A pattern number can hold a name to its old row, and then its look-alike can't stay there too.
  stuck = Set.of(nameless.flat_map(member => subjects[member].old_looks))
  for member in @staying {
    if not subjects[member].old_looks.any(look => stuck.has(look)) { continue }
    @flaws.unserved += 1
    if no_tag_suits(naming, subjects[member].at, @drafts[member]) { @flaws.nameless += 1 }
  }
}

// A machine may hide one tag, so this tries two.
fn no_tag_suits(naming: Naming, at: Int, draft: Draft) -> Bool {
  [0, 1].all(number => tagged(naming, at, nth_tag(number), draft) is not :suits(_))
}

// If the old name stays, the looks are its own.
data Candidate { proposal: Proposal, stays: Bool, looks: List<Look> }

fn candidate_for(naming: Naming, subject: Subject, draft: Draft) -> Candidate {
  at = subject.at
  proposal = Proposal { at, name: shortened(naming, at, "", draft) }
  looks = proposal.looks(naming)

  // If a row already reads as this style would have it, it's enough to rename its look-alikes.
  stays = subject.may_stay
    and looks.any(look => subject.old_looks.has(look))
    and naming.refusal(at, proposal.name) == :taken
  shown = if stays { subject.old_looks } else { looks }
  Candidate { proposal, stays, looks: with_numbers_first(subject, shown) }
}

// Makes "4471_r9" and "r9_4471" count as one row. One style can give both, if only one of the names
// has a look-alike of another pattern.
fn with_numbers_first(subject: Subject, looks: [Look]) -> List<Look> {
  numbers = subject.pieces.filter(piece => piece.role is :pattern | :revision)
  looks.map(((m, row)) => {
    var parts = row.split('_').list()
    parts.sort_by_int(part => {
      numbers.find_where(piece => piece.text.equals_no_case_ascii(part)) else numbers.size
    })

    (m, parts.join("_"))
  })
}

fn Proposal.looks(self, naming: Naming) -> List<Look> {
  looks_of(naming.machines, @name, naming.entries[@at].is_folder())
}

fn shortened(naming: Naming, at: Int, prefix: Str, take draft: Draft) -> Text {
  marks = hiding_marks_of(naming.entries[at].name)
  loop {
    name = marks + prefix + draft.text()
    if naming.fits(at, name) or not draft.drop_last_word() { return name }
  }
}

// The last resort, for names with no difference that fits on a screen, is a tag.
// `rivals` is how many other entries to allow for.
fn offer_tags(edit naming: Naming, positions: [Int], drafts: Map<Int, Draft>, rivals: Int) {
  // Each old or new name can block a tag on each machine, and one on the disk. If more tags than
  // that are taken, some screen is too narrow to tell them apart.
  last_tag = 2 * rivals * (naming.machines.size + 1)
  var next_tag = 0
  var crowded = Set<(Text, Text)>()  // the hiding marks and extensions that leave no room for a tag
  for at in positions {
    entry = naming.entries[at]
    ends: (Text, Text) =
      (hiding_marks_of(entry.name), split_extension(entry.name, entry.is_folder()).1)
    if crowded.has(ends) { continue }

    draft = drafts.get(at) else panic("every name with no suggestion was left over")
    first_tag = next_tag
    var skipped = 0  // A tag that doesn't suit this entry is left for the next.
    while naming.lacks_name(at) and next_tag <= last_tag and skipped < tag_letters.size {
      match tagged(naming, at, nth_tag(next_tag + skipped), draft) {
        :suits(name) => {
          _ = naming.offer(at, name)
          next_tag += 1
        }
        :unsuitable => skipped += 1
        :hides_pattern => break  // No later tag is shorter.
      }
    }

    // A name with other ends may have room for the tags that this one tried.
    if next_tag > last_tag and naming.lacks_name(at) {
      crowded.add(ends)
      next_tag = first_tag
    }
  }
}

// A name that suits its entry may still be taken.
type Tagged = suits(name: Text) | unsuitable | hides_pattern

// The tag grows, if need be, to push a revision that's cut short right off the screen.
fn tagged(naming: Naming, at: Int, take tag: Text, draft: Draft) -> Tagged {
  loop {
    name = shortened(naming, at, "{tag}_", copy draft)
    match naming.refusal(at, name) {
      none | some(:taken) => return :suits(name)
      some(:unsuitable) => return :unsuitable
      some(:hides_pattern) => return :hides_pattern
      some(:cut_short) => tag = grown_tag(tag)
    }
  }
}
