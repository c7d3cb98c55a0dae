import ./model_names { Meaning, Spelling, Stem }

fn parts(text: Str) -> Text {
  name = parse(text, false)
  "{name.pattern}|{name.revision_text}|{name.words.join(" ")}"
}

test "the usual shapes of a name" {
  expect parts("P4471_pump_housing_rev10.nc") == "P4471|rev10|pump housing"
  expect parts("pump housing (PN 12) Rev B.nc") == "PN 12|Rev B|pump housing"
  expect parts("PumpHousing4471copeR2.nc") == "4471|R2|Pump Housing cope"
  expect parts("cope-HX-4471-02-r3.nc") == "HX-4471-02|r3|cope"
  expect parts("4471R10.NC") == "4471|R10|"
  expect parts("12_Gehäuse_op10.nc") == "12||Gehäuse op10"
  expect parts("V4471_cope.nc") == "V4471||cope"
  expect parts("cope_op10_v2.nc") == "|v2|cope op10"
}

test "dates, sizes and speeds aren't taken for the pattern number" {
  other = each("2026-03-01", "01.03.2026", "20260301", "2026", "12000rpm", "DN150", "op100")
  expect parts("{other}_4471_r2.nc") == "4471|r2|{other}"
}

test "a date is parted from what it's joined to" {
  expect parts("cope-4471-02-2026-03-01-r2.nc") == "4471-02|r2|cope 2026-03-01"
  expect parts("20260301-4471-r2.nc") == "4471|r2|20260301"
  expect parts("4471.r2.1.01.03.2026.nc") == "4471|r2.1|01.03.2026"
  expect parts("4471_cope01.03.2026_revB20260301.nc") == "4471|revB|cope 01.03.2026 20260301"
  expect parts("4471_1.5-2026-03-01LH.nc") == "4471||1.5 2026-03-01 LH"
}

fn words_in(text: Str) -> Text { parse(text, true).words.join("|") }

test "a time is part of its date only if a pattern number comes before them" {
  expect words_in("4471_cope_20261102_1030_1200_LH") == "cope|20261102_1030|1200|LH"
  expect words_in("4471 20261102T103055Z 1.1.2027 09-15r2") == "20261102T103055|Z|1.1.2027 09-15"
  expect words_in("20261102_1030_P4471") == "20261102|1030"
  expect parts("cope_r9_20261102_1030.nc") == "1030|r9|cope 20261102"
}

test "a number with a unit, another date, or what no clock shows isn't a time" {
  other = each(
    "2400",
    "1060",
    "103060",
    "24-00",
    "930",
    "10305",
    "10.30",
    "1200rpm",
    "1200x800",
    "10-30mm",
    "2026-12-14",
    "10-11-2026",
  )
  expect words_in("P4471_20261102_{other}") == "20261102|{other}"
}

test "a time has to be joined to a date, and not to a number that looks like one" {
  expect words_in("P4471_20261102{each(".", "__", "_r9_")}1030") == "20261102|1030"
  expect parts("4471_v20260301_1030.nc") == "4471|v20260301|1030"
  expect parts("4471_P20260301_1030.nc") == "P20260301||4471 1030"
}

test "a year starts a date, if that's a real one and the numbers before it are likelier no date" {
  expect words_in("4471_02-11-2026-10-30") == "02-11-2026-10-30"
  expect parts("4471-2.11.2026-10-30.nc") == "4471||2.11.2026-10-30"
  expect parts("4471-01-02-2026-14-15.nc") == "4471||01-02-2026-14-15"
  expect parts("4471-01-02-2026-10-30.nc") == "4471-01-02||2026-10-30"
  expect words_in("4471_1.5-2026-10-30-14-15") == "1.5|2026-10-30-14-15"
}

test "a pattern number or a revision may look like a date" {
  expect parts("PN-20260301_1200_r2.nc") == "PN-20260301|r2|1200"
  expect parts("HX-20260301_cope_2026-12-14.nc") == "HX-20260301||cope 2026-12-14"
  expect parts("pattern 2001-02-03.nc") == "pattern 2001-02-03||"
  expect parts("4471_v20260301.nc") == "4471|v20260301|"
}

test "a sign or a point after an underscore or a space is the number's, as is a comma inside it" {
  size = each("-5", "-0.5", ".25in", "-.5", "1,5mm", "-1,000,5", "op1,2")
  expect parts("4471_stock{each("_", " ")}{size}_r1.nc") == "4471|r1|stock {size}"
  expect parts("-1_4471-r1-2_stock-3_op.4_(-5)_6, 7.nc") == "4471|r1|1 2 stock 3 op 4 5 6 7"
}

test "pattern numbers, revisions and dates take no sign, point or comma" {
  expect parts("cope_{each("-", ".", "-.")}4471,5_r1,6.nc") == "4471|r1|cope 5 6"
  expect parts("cope_-12_-20261102,5,2026-11-02.nc") == "12||cope 20261102 5 2026-11-02"
}

test "part of a decimal size isn't taken for the pattern number" {
  size = each(".5", "-.25", ".125in", "1,5", "1,5mm", "0,125in")
  expect parts("ball_{size}_r1.nc") == "|r1|ball {size}"
}

test "a prefix settles which number is the pattern's" {
  expect parts("880123_P471.nc") == "P471||880123"
}

const pieces: List<Text> = [
  "P", "rev", "r", "B", "4471", "9", "_", "-", ".", "cope", "2026", "20261102", "ü", "鋳型",
  "_20261102_1030", "2.11.2026", "-10-30", "T103055",
]

fn sorted_content(text: Str) -> List<u8> {
  text.bytes.filter(byte => not separators.has(byte)).sorted()
}

test "taking a name apart loses only separators" (picks: List<u8>, tail: Text, is_folder: Bool) {
  text = picks.map(pick => pieces[Int(pick) % pieces.size]).join("") + tail
  name = parse(text, is_folder)
  joined = name.pattern + name.revision_text + name.words.join("") + name.extension
  expect sorted_content(joined) == sorted_content(text)
}

test "a pattern number ends where the name says" (picks: List<u8>, tail: Text, is_folder: Bool) {
  text = picks.map(pick => pieces[Int(pick) % pieces.size]).join("") + tail
  name = parse(text, is_folder)
  expect text[..name.pattern_end].ends_with(name.pattern)
}

test "the same digits elsewhere in a name aren't its pattern number" {
  start = each("12", "op12_12", "Rev. 12 (12", "2026-12-14_cap_12", "Tür__12")
  expect parse("{start}_op12.nc", false).pattern_end == start.size
}

test "a generated name is read as it was made" (stem: Stem, is_folder: Bool) {
  extension = if is_folder { "" } else { ".nc" }
  name = parse(stem.text() + extension, is_folder)
  expect name.pattern == stem.pattern()
  expect name.revision_text == stem.revision()
  expect name.words.filter(word => not is_date(word)) == stem.words()
  expect name.words.filter(word => is_date(word)).join("") == stem.meaning.date.text
  expect name.extension == extension
}

test "the later revision is the later, however each name is written" (a: Stem, b: Stem) {
  expect parse(a.text(), true).revision.is_later_than(parse(b.text(), true).revision)
    == a.meaning.issue.follows(b.meaning.issue)
}

test "a pattern number's letter makes no difference to how the rest is read" (generated: Stem) {
  stem = Stem {
    meaning: Meaning { ..generated.meaning, pattern: :pump },
    spelling: Spelling { ..generated.spelling, prefix: :p },
  }

  text = stem.text().replace("09", each("09", "009"))
  code = each("R4471", "r4471", "V4471", "V447")
  (plain, coded) = (parse(text, true), parse(text.replace("P4471", code), true))
  expect coded.pattern == code
  expect (coded.revision, coded.words) == (plain.revision, plain.words)
}

type LongNumber = Int where 1000 <= it <= 9_999_999
type ShortNumber = Int where 0 <= it <= 99

test "short numbers later in a name don't turn its pattern number into a revision" (
  long: LongNumber,
  short: ShortNumber,
) {
  for code in ["r{long}", "R{long}", "v{long}", "V0{long}", "V{long}LH"] {
    for rest in ["_{short}", " cope ({short.zero_pad(2)})", "_{short}_cope_2_20261102_1030"] {
      name = parse(code + rest, true)
      expect (name.pattern, name.revision) == (code, :unmarked)
    }
  }

  expect parts("R{long}_v9_{short}.nc") == "R{long}|v9|{short}"
}

test "a number that's earlier, longer or not bare still does, and any does below 1000" {
  expect parts("12_cope_r1000_1.nc") == "12|r1000|cope 1"
  expect parts("1_cope_r1000_12.nc") == "12|r1000|1 cope"
  expect parts("r1000_1_cope_123.nc") == "123|r1000|1 cope"
  expect parts("r1000_cope_P1.nc") == "P1|r1000|cope"
  expect parts("r1000_1_12000rpm.nc") == "1|r1000|12000rpm"
  expect parts("r0999_cope_1.nc") == "1|r0999|cope"
}
