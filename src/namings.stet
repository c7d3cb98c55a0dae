// A Naming has the suggested names for one folder. Anything may propose a name, and this decides.
import system
import unicode
import ./cut_revisions { cuts_copy_of_revision, cuts_revision }
import ./machines { Machine }
import ./names { Name, name_of, parse }
import ./numbers { NaturalKey }
import ./terms { Reading, reading_of }
import ./tree { Entry }

pub const max_name_bytes = 255  // Linux's limit

// A machine's position, and a row on that machine.
pub type Look = (Int, Text)

// Which entries, by position, have a look under their old or their suggested name.
type Owner = only(Int) | several

// Whether entries are folders, and their pattern.
pub type Kin = (Bool, Text?)

// An old name stays taken, so the suggestions can be followed in any order, or only in part.
pub type Naming {
  pub readonly machines: List<Machine>,
  pub readonly entries: List<Entry>,
  pub readonly suggested: Map<Int, Text>,
  pub readonly is_mixed: Bool,
  // The parts that all of a pattern's cutting files have, or all its folders that lead to one.
  pub readonly shared_parts: Map<Kin, List<Text>>,
  // The sorted parts of the names that differ from another only in the order of their words.
  reordered: Set<List<Text>>,
  owners: Map<Look, Owner>,
  // Jobs often travel on a FAT stick, where two names that differ only in case are one file.
  folded_names: Set<Text>,
}
  claim every at, _ in @suggested { 0 <= at < @entries.size }
  // `owners` has the look of every name, old or suggested.
  claim every at, entry in @entries {
    every m, machine in @machines {
      is_held_by(@owners.get((m, machine.label(entry.name, entry.is_folder()))), at)
    }
  }
  claim every at, name in @suggested {
    every m, machine in @machines {
      @owners.get((m, machine.label(name, @entries[at].is_folder()))) == :only(at)
    }
  }
  claim @is_mixed == has_two_patterns(@entries)
  claim every entry in @entries { has_shared_parts(entry, @shared_parts) }
  claim has_reordered(@entries, @reordered)
  // A suggested name is one that an entry of this folder can have, so it isn't empty, "." or "..".
  claim every _, name in @suggested { is_own_name(name) }
  // It isn't made to start with "-" or ".", where that would no longer be read as a number's.
  claim every at, name in @suggested { not gains_leading_sign(@entries[at].name, name) }
  // It keeps the pattern number, the revision, words such as "rev_III", and the extension.
  claim every at, name in @suggested { keeps_identity(@entries[at], name) }
  // However the names are read, each run of digits in the old one is a whole run in the new one.
  claim every at, name in @suggested { has_every_number(name, @entries[at].name) }
  // Each number among its words is as it was written, and so is the word before it.
  claim every at, name in @suggested { keeps_labels(@entries[at], name) }
  // It keeps every part that tells its cutting file, or folder, from another of the same pattern.
  claim every at, name in @suggested {
    every other in @entries { keeps_differences(@entries[at], name, other) }
  }
  // It keeps every part, if another name differs from the old one only in the order of its words.
  claim every at, name in @suggested {
    every other in @entries {
      not differ_in_order(@entries[at], other) or keeps_every_part(@entries[at], name)
    }
  }
  // No machine that could list it cuts its revision short.
  claim every at, name in @suggested { not is_misread(@machines, @entries[at], name) }
  // In a folder of several patterns, it takes none of its pattern number off a row that had it all.
  claim every at, name in @suggested {
    not @is_mixed or not hides_pattern(@machines, @entries[at], name)
  }
  // On every machine, it looks like no other entry's old name,
  claim every at, name in @suggested {
    every other, entry in @entries {
      every machine in @machines {
        at == other
          or machine.label(name, @entries[at].is_folder())
            != machine.label(entry.name, entry.is_folder())
      }
    }
  }
  // and like no other suggested name.
  claim every at, name in @suggested {
    every other, other_name in @suggested {
      every machine in @machines {
        at == other
          or machine.label(name, @entries[at].is_folder())
            != machine.label(other_name, @entries[other].is_folder())
      }
    }
  }

spec fn is_own_name(name: [u8]) -> Bool {
  (any byte in name { byte != '.' }) and not name.has('/')
}

fn gains_leading_sign(old_name: [u8], name: [u8]) -> Bool {
  name is ['-' | '.', ..] and name.first() != old_name.first()
}

spec fn is_held_by(owner: Owner?, at: Int) -> Bool { owner == :several or owner == :only(at) }

spec fn kin_of(entry: Entry) -> Kin { (entry.is_folder(), name_of(entry).pattern_key()) }

spec fn has_shared_parts(entry: Entry, shared_parts: Map<Kin, List<Text>>) -> Bool {
  not entry.is_work
    or (shared_parts.get(kin_of(entry)) is some(parts)
      and parts.all(part => reading_of(entry).part_keys().has(part)))
}

spec fn keeps_differences(entry: Entry, name: Str, other: Entry) -> Bool {
  opaque
  not other.is_work or kin_of(other) != kin_of(entry) or reading_of(entry).part_keys().all(part => {
    reading_of(other).part_keys().has(part)
      or Reading(name, entry.is_folder()).kept_keys().has(part)
  })
}

spec fn differ_in_order(a: Entry, b: Entry) -> Bool {
  a.is_work
    and b.is_work
    and reading_of(a).sorted_keys() == reading_of(b).sorted_keys()
    and reading_of(a).word_order() != reading_of(b).word_order()
}

spec fn has_reordered(entries: [Entry], reordered: Set<List<Text>>) -> Bool {
  every a in entries {
    every b in entries {
      not differ_in_order(a, b) or reordered.has(reading_of(a).sorted_keys())
    }
  }
}

fn reordered_among(entries: [Entry]) -> Set<List<Text>> {
  claim has_reordered(entries, result)

  var first_orders = Map<List<Text>, List<Text>>(), reordered = Set<List<Text>>()
  for at, entry in entries {
    invariant every seen in entries[..at] {
      not seen.is_work
        or reordered.has(reading_of(seen).sorted_keys())
        or first_orders.get(reading_of(seen).sorted_keys()) == reading_of(seen).word_order()
    }

    if not entry.is_work { continue }
    reading = reading_of(entry)
    (parts, order) = (reading.sorted_keys(), reading.word_order())
    if first_orders.get_or_insert(parts, order) != order { reordered.add(parts) }
  }

  reordered
}

// Whether only the order of its words tells this entry from another, so that it needs them all.
pub fn Naming.needs_every_word(self, at: Size) -> Bool {
  not @reordered.is_empty() and @reordered.has(reading_of(@entries[at]).sorted_keys())
}

fn keeps_every_part(entry: Entry, name: Str) -> Bool {
  kept = Reading(name, entry.is_folder()).kept_keys()
  reading_of(entry).part_keys().all(part => kept.has(part))
}

spec fn work_pattern(entry: Entry) -> NaturalKey? {
  if entry.is_work { name_of(entry).whole_pattern_key() } else { none }
}

spec fn has_two_patterns(entries: [Entry]) -> Bool {
  any a in entries {
    any b in entries {
      work_pattern(a) is some(first) and work_pattern(b) is some(second) and first != second
    }
  }
}

fn mixes_patterns(entries: [Entry]) -> Bool {
  claim result == has_two_patterns(entries)

  var first: NaturalKey? = none
  for at, entry in entries {
    invariant every seen in entries[..at] {
      work_pattern(seen) is none or work_pattern(seen) == first
    }

    invariant first is none or any seen in entries[..at] { work_pattern(seen) == first }

    if not entry.is_work { continue }
    key = name_of(entry).whole_pattern_key() else continue
    if first is some(other) and other != key { return true }
    first = key
  }

  false
}

fn shared_parts_of(entries: [Entry]) -> Map<Kin, List<Text>> {
  claim every entry in entries { has_shared_parts(entry, result) }

  var shared_parts = Map<Kin, List<Text>>()
  for at, entry in entries {
    invariant every seen in entries[..at] { has_shared_parts(seen, shared_parts) }

    if not entry.is_work { continue }
    reading = reading_of(entry)
    kin = (entry.is_folder(), reading.name.pattern_key())
    var parts = reading.part_keys()
    if shared_parts.get(kin) is some(so_far) { parts.retain(part => so_far.has(part)) }
    prove parts.all(part => reading.part_keys().has(part))
    prove if shared_parts.get(kin) is some(before) { parts.all(part => before.has(part)) }
    shared_parts[kin] = parts
  }

  shared_parts
}

fn drops_only_shared(entry: Entry, name: Str, shared_parts: Map<Kin, List<Text>>) -> Bool {
  claim every other: Entry {
    if result and has_shared_parts(other, shared_parts) { keeps_differences(entry, name, other) }
  }

  before = reading_of(entry)
  kept = Reading(name, entry.is_folder()).kept_keys()
  spare = shared_parts.get((entry.is_folder(), before.name.pattern_key())) else return true
  before.part_keys().all(part => kept.has(part) or spare.has(part))
}

spec fn has_every_number(name: [u8], old_name: [u8]) -> Bool {
  opaque
  every number in old_name.split_where(byte => not byte.is_digit()) {
    number.is_empty() or name.split_where(byte => not byte.is_digit()).has(number)
  }
}

// This doesn't parse, so a pattern number or a revision that `parse` misreads still isn't lost.
fn keeps_numbers(old_name: [u8], name: [u8]) -> Bool {
  claim result == has_every_number(name, old_name)

  kept = name.split_where(byte => byte is not '0'..='9')
  old_name.split_where(byte => byte is not '0'..='9').all(run => run.is_empty() or kept.has(run))
}

fn keeps_labels(entry: Entry, name: Str) -> Bool {
  numbered = reading_of(entry).terms.filter(term => term.has_number())
  if numbered.is_empty() { return true }

  kept = Reading(name, entry.is_folder()).runs()
  numbered.all(term => kept.has(term.text))
}

fn keeps_identity(entry: Entry, name: Str) -> Bool {
  (before, after) = (parse(entry.name, entry.is_folder()), parse(name, entry.is_folder()))
  after.pattern == before.pattern
    and name.bytes[..after.pattern_end].ends_with(before.pattern)
    and after.revision == before.revision
    and after.extension == before.extension
    and keeps_unread_revision(before, entry.name, after)
}

fn keeps_unread_revision(before: Name, old_name: Str, after: Name) -> Bool {
  for at, word in before.words {
    if not after.words.has(word) and before.may_be_revision(at, old_name) { return false }
  }

  true
}

fn is_misread(machines: [Machine], entry: Entry, name: Str) -> Bool {
  renamed = Entry { ..entry, name }
  machines.any(machine => {
    machine.could_list(renamed)
      and (cuts_revision(machine, renamed) or cuts_copy_of_revision(machine, renamed))
  })
}

fn hides_pattern(machines: [Machine], entry: Entry, name: Str) -> Bool {
  renamed = Entry { ..entry, name }
  (old_end, new_end) = (name_of(entry).pattern_end, name_of(renamed).pattern_end)
  machines.any(machine => {
    machine.could_list(renamed)
      and machine.shows_start(entry.name, entry.is_folder(), old_end)
      and not machine.shows_start(name, entry.is_folder(), new_end)
  })
}

pub fn Naming.new(machines: [Machine], entries: [Entry]) -> Naming {
  claim result.machines == machines and result.entries == entries

  var owners = Map<Look, Owner>()
  for at, entry in entries {
    for look in looks_of(machines, entry.name, entry.is_folder()) {
      owners[look] = if owners.has(look) { :several } else { :only(at) }
    }
  }

  folded_names = Set.of(entries.map(entry => unicode.fold_simple(entry.name)))
  Naming {
    machines,
    entries,
    suggested: Map(),
    is_mixed: mixes_patterns(entries),
    shared_parts: shared_parts_of(entries),
    reordered: reordered_among(entries),
    owners,
    folded_names,
  }
}

pub fn looks_of(machines: [Machine], name: Str, is_folder: Bool) -> List<Look> {
  claim result.size == machines.size
  claim every m, machine in machines { result[m] == (m, machine.label(name, is_folder)) }

  var looks = List<Look>()
  for m, machine in machines { looks.push((m, machine.label(name, is_folder))) }
  looks
}

// Whether the entry is one that may be renamed, and has no suggested name yet.
pub fn Naming.lacks_name(self, at: Int) -> Bool { @entries[at].is_work and not @suggested.has(at) }

// Whether the entry could take this name, and be listed wherever a short name for it would be.
// It has to stay hidden elsewhere, since someone may have put it out of sight on purpose.
pub fn Naming.fits(self, at: Size, name: Str) -> Bool {
  renamed = Entry { ..@entries[at], name }
  system.raw_name_bytes(name).size <= max_name_bytes
    and @machines.all(
      machine => machine.could_list(@entries[at]) == (machine.filter(renamed) is none)
    )
}

pub type Refusal = unsuitable | hides_pattern | cut_short | taken

// All that the naming's claims ask of a new name.
spec fn Naming.allows(self, at: Int, name: Str) -> Bool {
  entry = @entries.get(at) else return false
  is_own_name(name)
    and not gains_leading_sign(entry.name, name)
    and keeps_identity(entry, name)
    and has_every_number(name, entry.name)
    and keeps_labels(entry, name)
    and (every other in @entries { keeps_differences(entry, name, other) })
    and (every other in @entries {
      not differ_in_order(entry, other) or keeps_every_part(entry, name)
    })
    and (not @is_mixed or not hides_pattern(@machines, entry, name))
    and not is_misread(@machines, entry, name)
    and every m, machine in @machines {
      if @owners.get((m, machine.label(name, entry.is_folder()))) is some(owner) {
        owner == :only(at)
      }
    }
}

pub fn Naming.refusal(self, at: Size, name: Str) -> Refusal? {
  claim if result is none { @allows(at, name) }

  entry = @entries[at]
  if name.bytes.all(byte => byte == '.') or name.has('/') { return :unsuitable }
  if gains_leading_sign(entry.name, name) { return :unsuitable }
  if not @fits(at, name) or not keeps_identity(entry, name) { return :unsuitable }
  if not keeps_numbers(entry.name, name) or not keeps_labels(entry, name) { return :unsuitable }
  if not drops_only_shared(entry, name, @shared_parts) { return :unsuitable }
  if @needs_every_word(at) and not keeps_every_part(entry, name) { return :unsuitable }
  if @is_mixed and hides_pattern(@machines, entry, name) { return :hides_pattern }
  if is_misread(@machines, entry, name) { return :cut_short }
  if @folded_names.has(unicode.fold_simple(name)) { return :taken }

  for look in looks_of(@machines, name, entry.is_folder()) {
    if @owners.get(look) is some(owner) and owner != :only(at) { return :taken }
  }

  none
}

// Suggests the name for the entry at this position, or says why not.
pub fn Naming.offer(edit self, at: Size, name: Str) -> Refusal? {
  claim identical(@machines, old @machines) and identical(@entries, old @entries)

  if @refusal(at, name) is some(refusal) { return refusal }
  @accept(at, name)
  none
}

fn Naming.accept(edit self, at: Size, name: Str) {
  proved require @allows(at, name)
  claim identical(@machines, old @machines) and identical(@entries, old @entries)

  prove every other, entry in @entries {
    every m, machine in @machines {
      at == other
        or (m, machine.label(name, @entries[at].is_folder()))
          != (m, machine.label(entry.name, entry.is_folder()))
    }
  }

  prove every other, other_name in @suggested {
    every m, machine in @machines {
      at == other
        or (m, machine.label(name, @entries[at].is_folder()))
          != (m, machine.label(other_name, @entries[other].is_folder()))
    }
  }

  reserve(edit @owners, looks_of(@machines, name, @entries[at].is_folder()), at)
  @folded_names.add(unicode.fold_simple(name))
  @suggested[at] = name
}

fn reserve(edit owners: Map<Look, Owner>, looks: [Look], at: Int) {
  claim every look: Look {
    owners.get(look) == if looks.has(look) { :only(at) } else { (old owners).get(look) }
  }

  for look in looks { owners[look] = :only(at) }
}
