// Checks the suggested names on generated trees and machines, as the model reads and draws them.
import unicode
import ./model_names { Stem }
import ./model_shops { Item, Picker, Shop, Steps, machines_for }
import ./samples { shop_with }
import ./survey { advice_by_folder }

// `name` is what the item is called once the advice is followed.
data Outcome { item: Item, name: Text, is_unsolved: Bool }

fn Outcome.is_renamed(self) -> Bool { @name != @item.name() }

fn outcomes_by_folder(shop: Shop, pickers: [Picker]) -> List<List<Outcome>> {
  by_folder = advice_by_folder(shop_with(machines_for(pickers)), shop.tree())
  outcomes = shop.items.map(item => {
    advice = by_folder.get(item.parent.trim_suffix("/"))
      else return Outcome { item, name: item.name(), is_unsolved: false }

    at = advice.naming.entries.find_where(entry => entry.name == item.name())
      else panic("a naming has all of its folder's entries")
    name = advice.naming.suggested.get(at) else item.name()
    Outcome { item, name, is_unsolved: advice.unsolved.has(at) }
  })

  outcomes.group_by(outcome => outcome.item.parent).values()
}

fn parts_of(item: Item) -> List<Text> {
  stem = item.stem
  stem.words() + [stem.pattern(), stem.revision(), stem.meaning.date.text]
}

// Whether the part is there, with no digit added to it.
fn has_part(name: Str, part: Str) -> Bool {
  around = name.split_text(part).list()
  for at in 1..around.size {
    (before, after) = (around[at - 1].bytes.last(), around[at].bytes.first())
    if before?.is_digit() != true and after?.is_digit() != true { return true }
  }

  false
}

test "a new name keeps its pattern number, its revision, and what tells it from its fellows" (
  first: Stem,
  steps: Steps,
  pickers: [Picker; 2],
) {
  shop = Shop(first, steps)
  for folder in outcomes_by_folder(shop, pickers) {
    for outcome in folder.filter(outcome => outcome.is_renamed()) {
      item = outcome.item
      expect shop.is_work(item) and outcome.name.ends_with(item.extension())

      var needed: List<Text> = [item.stem.pattern(), item.stem.revision()]
      for other in folder.map(other => other.item) {
        if not shop.is_work(other) or other.is_folder() != item.is_folder() { continue }
        if other.stem.meaning.pattern != item.stem.meaning.pattern { continue }
        shared = parts_of(other).map(part => unicode.lower(part))
        needed.append(parts_of(item).filter(part => not shared.has(unicode.lower(part))))
      }

      expect needed.all(part => part.is_empty() or has_part(outcome.name, part))
    }
  }
}

fn look_of(picker: Picker, item: Item, name: Str) -> (Bool, Text) {
  (item.is_folder(), picker.row(item, name).text)
}

fn could_list(picker: Picker, item: Item) -> Bool {
  Picker { ..picker, max_name_length: none }.filter(item, item.name()) is none
}

test "on every machine, a new name looks like no other, and nothing is left in trouble unsaid" (
  first: Stem,
  steps: Steps,
  pickers: [Picker; 2],
) {
  shop = Shop(first, steps)
  for folder in outcomes_by_folder(shop, pickers) {
    for picker in pickers {
      old_looks = folder.map(outcome => look_of(picker, outcome.item, outcome.item.name()))
      new_looks = folder.map(outcome => look_of(picker, outcome.item, outcome.name))
      for at, outcome in folder {
        (item, name) = (outcome.item, outcome.name)
        is_settled = shop.is_work(item) and could_list(picker, item) and not outcome.is_unsolved
        if is_settled {
          expect not picker.row(item, name).cuts_revision(name, item.stem)
        }

        if is_settled or outcome.is_renamed() {
          expect (picker.filter(item, name) is none) == could_list(picker, item)
        }

        for other in 0..folder.size {
          if other == at { continue }
          if outcome.is_renamed() { expect new_looks[at] != old_looks[other] }
          if outcome.is_renamed() or (is_settled and could_list(picker, folder[other].item)) {
            expect new_looks[at] != new_looks[other]
          }
        }
      }
    }
  }
}

test "on every machine, a mixed folder's rows keep the pattern numbers that they showed" (
  first: Stem,
  steps: Steps,
  pickers: [Picker; 2],
) {
  shop = Shop(first, steps)
  for folder in outcomes_by_folder(shop, pickers) {
    work = folder.filter(outcome => shop.is_work(outcome.item))
    patterns = work.map(outcome => outcome.item.stem.meaning.pattern)
    if not patterns.has(:pump) or not patterns.has(:valve) { continue }
    for Outcome { item, name, .. } in work {
      for picker in pickers.filter(picker => could_list(picker, item)) {
        if picker.row(item, item.name()).shows_pattern(item.name(), item.stem) {
          expect picker.row(item, name).shows_pattern(name, item.stem)
        }
      }
    }
  }
}
