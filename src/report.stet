// Words the results for the person who runs the line. The report goes out a piece at a time.
import printf
import unicode { Align }
import ./names { Names }
import ./symbology { lot_text }
import ./tally { Counts, Tally }
import ./trend { Period, Trend }

const percent_per_mark = 2.0
const byte_order_mark = "\u{feff}"
const piece_size = 16 << 10

// A line of a table, whose labels and values are in columns.
type Row { label: Text, value: Text, note: Text = "" }

// Makes a name safe to print, and returns how many columns it takes.
fn make_printable(edit label: Text) -> Int {
  if label.bytes.all(byte => byte is ' '..='~') { return label.size }

  label = unicode.format_table([[label, "|"]], []).trim_suffix("  |\n")
  unicode.display_width(label)
}

fn add_spaces(edit text: Text, count: Int) {
  for _ in 0..count { text.push(' ') }
}

// Each row is worded twice, to measure it and to print it, so that a long table is never held.
fn write_section<T, E>(
  title: Str,
  items: [T],
  values: Align,
  row_of: fn(T) -> Row,
  write: fn(Str) fails E,
) fails E {
  if items.is_empty() { return }

  var label_width = 0, value_width = 0, text = "\n{title}\n"
  for item in items {
    var row = row_of(item)
    label_width = max(label_width, make_printable(edit row.label))
    value_width = max(value_width, row.value.size)
  }

  for index, item in items {
    if text.size >= piece_size {
      write(text)
      text.clear()
    }

    var row = row_of(item)
    padding = label_width - make_printable(edit row.label)

    // A table never begins with a byte-order mark.
    text.add(
      "  {if index == 0 { row.label.trim_prefix(byte_order_mark) } else { row.label[..] }}  "
    )
    add_spaces(edit text, padding + if values is :right { value_width - row.value.size } else { 0 })
    text.add(row.value)
    if not row.note.is_empty() { text.add("  {row.note}") }
    text.push('\n')
  }

  write(text)
}

// The numbers of the unreadable bottles, and of those for inspection.
fn rejects(seen: Tally) -> (List<Size>, List<Size>) {
  claim every number: Size {
    result.0.has(number) == (seen.verdicts().get(number) is some(:no_valid_row | :one_valid_row))
  }

  claim every number: Size {
    result.1.has(number) == (seen.verdicts().get(number) is some(:conflict))
  }

  var unreadable = List<Size>(), for_inspection = List<Size>()
  for number, record in seen.exceptions {
    invariant every n: Size {
      verdict = if seen.exceptions.has(n) and not _rest.has(n) {
        seen.verdicts().get(n)
      } else {
        none
      }

      unreadable.has(n) == (verdict is some(:no_valid_row | :one_valid_row))
        and for_inspection.has(n) == (verdict is some(:conflict))
    }

    match record.verdict() {
      :agreed(_) => {}
      :no_valid_row | :one_valid_row => unreadable.push(number)
      :conflict => for_inspection.push(number)
    }
  }

  (unreadable.sorted(), for_inspection.sorted())
}

// The numbers of the bottles in a wrong lot.
fn in_wrong_lot(seen: Tally) -> List<Size> {
  claim every number: Size {
    result.has(number)
      == (seen.verdicts().get(number) is some(:agreed(lot)) and not seen.expected.has_label(lot))
  }

  var numbers = List<Size>()
  for number in 0..seen.names.size() {
    if seen.expected.outcome(seen.record_of(number).verdict()) is :wrong_lot {
      numbers.push(number)
    }
  }

  numbers
}

// Says why a bottle wasn't accepted. If its rows agreed, that's because it's in a wrong lot.
fn reject_row(seen: Tally, number: Size) -> Row {
  record = seen.record_of(number)
  reason: Text = match record.verdict() {
    :no_valid_row => "no row has a valid code"
    :one_valid_row => "only one row has a valid code"
    :agreed(printed) => "reads as {lot_text(seen.expected.true_lot(printed))}"
    :conflict => "reads as {record.lots().sorted().map(lot_text).join(" and ")}"
  }

  Row { label: seen.names.name_of(number), value: reason }
}

fn bottles_in(period: Period, names: Names) -> Text {
  "{names.name_of(period.first)} to {names.name_of(period.last)}"
}

fn period_row(period: Period, names: Names) -> Row {
  marks = (period.percent / percent_per_mark).round().to_int_clamped(0, 50)
  Row {
    label: bottles_in(period, names),
    value: "{period.percent.to_fixed(1)}%",
    note: "#".repeat(marks) + if period.is_over_limit { " over the limit" } else { "" },
  }
}

pub fn write_all<E>(seen: Tally, counts: Counts, ink: Trend, write: fn(Str) fails E) fails E {
  accepted = counts.by_lot.values().sum()
  wrong_lots = if seen.expected.named.is_empty() {
    ""
  } else {
    ", {counts.in_wrong_lot.with_commas()} in a wrong lot"
  }

  write(
    "{seen.names.size().with_noun("bottle", "bottles")}: {accepted.with_commas()} accepted, "
      + "{counts.unreadable.with_commas()} unreadable, "
      + "{counts.for_inspection.with_commas()} for inspection{wrong_lots}\n"
  )

  lots = counts.by_lot.keys().sorted()
  write_section(
    "Bottles by lot",
    lots,
    :right,
    lot => Row { label: lot_text(lot), value: counts.by_lot[lot].with_commas() },
    write,
  )

  (unreadable, for_inspection) = rejects(seen)
  write_section("Unreadable bottles", unreadable, :left, n => reject_row(seen, n), write)
  write_section("Bottles for inspection", for_inspection, :left, n => reject_row(seen, n), write)

  // Finding these takes a look at every bottle.
  if counts.in_wrong_lot > 0 {
    write_section(
      "Bottles in a wrong lot",
      in_wrong_lot(seen),
      :left,
      n => reject_row(seen, n),
      write,
    )
  }

  title = "Ink spread, as a share of the narrowest bar (limit {ink.limit}%)"
  write_section(title, ink.periods, :right, period => period_row(period, seen.names), write)
}

pub fn warning(period: Period, names: Names) -> Text {
  printf.replace_control_chars(
    "warning: the bars are spreading: {period.percent.to_fixed(1)}% "
      + "on bottles {bottles_in(period, names)}"
  )
}
