// Generated job trees and machines for the tests, and a plain model of what each machine lists.
import unicode
import ./contents { Digest }
import ./machines { Filter, Machine, Order }
import ./model_displays { Display, Row }
import ./model_names { Date, Issue, Meaning, Pattern, Spelling, Stem, Words }
import ./screens { Reason }
import ./tree { Entry, Tree }

type Few = Int where 0 <= it <= 2
type Rows = Int where 1 <= it <= 6
type NameLength = Int where 24 <= it <= 48

pub table Extension | text: Str {
  nc                | ".nc"
  shouted           | ".NC"
  tap               | ".tap"
  pdf               | ".pdf"
}

pub table Body | size: Int {
  first        | 1
  second       | 1
  large        | 2
  unreadable   | 1
}

pub data File { extension: Extension = :nc, body: Body = :first }

// A file or a folder.
pub data Item {
  parent: Text,
  stem: Stem,
  file: File?,
  modified: Few,
  job: Job,
  folder_issues: List<Issue>,  // those that the folders above it have, outermost first
  folder_words: List<Text>,
}

pub fn Item.path_words(self) -> List<Text> {
  @folder_words + @stem.meaning.words.text.words().map(word => copy word)
}

pub fn Item.path_issues(self) -> List<Issue> {
  (@folder_issues + [@stem.meaning.issue]).filter(issue => issue is not :absent)
}

// What a name means, once the folders above it have filled in what it leaves out.
pub data Job {
  pattern: Pattern = :absent,
  words: List<Text> = [],
  issue: Issue = :absent,
  day: Int = 0,
}

fn Job.below(self, own: Meaning) -> Job {
  var words = own.words.text.words().map(word => copy word)
  issue = if own.issue is :absent { @issue } else { own.issue }
  day = if own.date is :absent { @day } else { own.date.day }
  if own.pattern is :absent {
    return Job { pattern: @pattern, words: (words + @words).sorted(), issue, day }
  }

  if @pattern is not :absent and @pattern != own.pattern { words.push(@pattern.digits) }
  for other in Pattern.all.filter(other => other != own.pattern) {
    words.append(@words.filter(word => word == other.digits))
  }

  Job { pattern: own.pattern, words: words.sorted(), issue, day }
}

pub fn Item.is_folder(self) -> Bool { @file is none }
pub fn Item.extension(self) -> Str { @file?.extension.text else "" }
pub fn Item.name(self) -> Text { @stem.text() + @extension() }

// As a report writes it, so a folder's ends with a slash.
pub fn Item.path(self) -> Text {
  @parent + @name() + if @is_folder() { "/" } else { "" }
}

// Each name is the one before it with one change, so that many look alike or are of one job.
pub type Change =
  | nothing
  | pattern(Pattern)
  | words(Words)
  | issue(Issue)
  | date(Date)
  | spelling(Spelling)

fn changed(take stem: Stem, change: Change) -> Stem {
  match change {
    :nothing => {}
    :pattern(pattern) => stem.meaning.pattern = pattern
    :words(words) => stem.meaning.words = words
    :issue(issue) => stem.meaning.issue = issue
    :date(date) => stem.meaning.date = date
    :spelling(spelling) => stem.spelling = spelling
  }

  stem
}

// Where a file goes, from the folder of the one before it.
pub type Move = stay | up | down | sideways(Change)

pub data Step { change: Change, move: Move?, file: File, modified: Few }

pub type Steps = List<Step> where it.size <= 24

pub data Shop { items: List<Item> = [] }

pub fn Shop.new(first: Stem, steps: Steps) -> Shop {
  var shop = Shop {}, stem = first, folders = List<Stem>()
  for step in steps {
    match step.move else :stay {
      :stay => {}
      :up => _ = folders.pop()
      :down => folders.push(stem)
      :sideways(change) => {
        sibling = folders.pop() else stem
        folders.push(changed(sibling, change))
      }
    }

    stem = changed(stem, step.change)
    shop.add(folders + [stem], step)
  }

  shop
}

// Adds a file and the folders above it, unless they're there already.
fn Shop.add(edit self, stems: [Stem], step: Step) {
  var parent = "", job = Job {}, folder_issues = List<Issue>(), folder_words = List<Text>()
  for depth, stem in stems {
    job = job.below(stem.meaning)
    file = if depth == stems.size - 1 { some(step.file) } else { none }
    item = Item { parent, stem, file, modified: step.modified, job, folder_issues, folder_words }
    folder_issues = item.path_issues()
    folder_words = item.path_words()
    parent = item.path()
    if not @items.any(other => other.path() == parent) { @items.push(item) }
  }
}

pub fn Shop.tree(self) -> Tree {
  var jobs = Tree {}
  for item in @items {
    jobs.folders.get_or_insert(item.parent.trim_suffix("/"), []).push(Entry {
      name: item.name(),
      kind: if item.file is some(file) { :file(file.body.size) } else { :folder },
      modified: (item.modified, 0),
      is_work: item.is_cutting_file(),
    })
  }

  jobs.mark_work_folders()
  jobs
}

pub fn Shop.read_digests(self, paths: [Text]) -> Map<Text, Digest> {
  var digests = Map<Text, Digest>()
  for item in @items {
    if item.file is some(file) and file.body is not :unreadable and paths.has(item.path()) {
      digests[item.path()] = [u8(Int(file.body)); 32]
    }
  }

  digests
}

pub fn Item.is_cutting_file(self) -> Bool { @file is some(file) and file.extension is not :pdf }

// The file itself, or the cutting files below a folder.
pub fn Shop.files_behind(self, item: Item) -> List<Item> {
  if not item.is_folder() { return [item] }
  path = item.path()
  @items.filter(other => other.is_cutting_file() and other.parent.starts_with(path))
}

pub fn Shop.is_work(self, item: Item) -> Bool {
  @files_behind(item).any(file => file.is_cutting_file())
}

pub data Picker {
  display: Display,
  lists_only_nc: Bool,
  hides_cores: Bool,
  hides_large: Bool,
  max_name_length: NameLength?,
  max_rows: Rows?,
  order: Order,
  folders_first: Bool,
}

pub fn machines_for(pickers: [Picker]) -> List<Machine> {
  List.filled_by(pickers.size, at => {
    picker = pickers[at]
    Machine {
      ..picker.display.machine("{at}"),
      extensions: if picker.lists_only_nc { ["nc"] } else { none },
      hide: if picker.hides_cores { ["*C?re*"] } else { [] },
      max_file_bytes: if picker.hides_large { 1 } else { none },
      max_name_length: picker.max_name_length,
      max_rows: picker.max_rows,
      order: picker.order,
      folders_first: picker.folders_first,
    }
  })
}

// The name is the item's own, or one that was suggested for it.
pub fn Picker.row(self, item: Item, name: Str) -> Row { @display.row(name, item.extension()) }

fn matches_core(name: Str) -> Bool {
  chars = name.lower_ascii().char_list()
  for at in 0..chars.size {
    if chars[at..] is ['c', _, 'r', 'e', ..] { return true }
  }

  false
}

pub fn Picker.filter(self, item: Item, name: Str) -> Filter? {
  if @lists_only_nc and item.file?.extension is some(:tap | :pdf) { return :extension }
  if @hides_cores and matches_core(name) { return :pattern("*C?re*") }
  if @hides_large and item.file?.body == :large { return :file_size(1) }
  if @max_name_length is some(limit) and name.char_count() > limit { return :name_length(limit) }
  none
}

// Pads each number, and ends the text before it with a byte that sorts first.
fn with_padded_numbers(name: Str) -> List<u8> {
  var key = List<u8>()
  for run in unicode.lower(name).bytes.chunks_by(byte => byte.is_digit()) {
    key.append(if run.to_u64() is some(number) { concat([number.zero_pad(10)]) } else { copy run })
    key.push(0)
  }

  key
}

fn Picker.place(self, item: Item) -> (Bool, Int, List<u8>, Text, Text) {
  name = if @order is :disk { "" } else { item.name() }
  age = match @order {
    :oldest => item.modified
    :newest => -item.modified
    else => 0
  }

  natural = with_padded_numbers(if @order is :natural { name } else { "" })
  (@folders_first and not item.is_folder(), age, natural, unicode.lower(name), name)
}

// Why the operator can't get to each item that's hidden, by its path.
pub fn Picker.hidden(self, shop: Shop) -> Map<Text, Reason> {
  var hidden = Map<Text, Reason>()
  for parent, items in shop.items.group_by(item => item.parent) {
    blocker = hidden.keys().first_where(path => path.ends_with("/") and parent.starts_with(path))
    var rows = 0
    for item in items.sorted_by(item => @place(item)) {
      if blocker is some(path) {
        hidden[item.path()] = :inside(path.trim_suffix("/"))
      } else if @filter(item, item.name()) is some(filter) {
        hidden[item.path()] = :filtered(filter)
      } else if @max_rows == rows {
        hidden[item.path()] = :past_last_row(rows)
      } else {
        rows += 1
      }
    }
  }

  hidden
}
