// Words the results for the person who runs the line.
import printf
import unicode { Align }
import ./symbology { Lot }
import ./tally { Counts, Tally }
import ./trend { Period, Percent, Trend }

type Rows = List<List<Text>>

const percent_per_mark = 2.0

fn lot_text(lot: Lot) -> Text { lot.zero_pad(symbology.digit_count) }

fn section(title: Str, rows: Rows, alignments: [Align] = []) -> Text {
  if rows.is_empty() { return "" }

  var text = "\n{title}\n"
  for line in unicode.format_table(rows, alignments).lines() { text.add("  {line.trim_end()}\n") }
  text
}

fn lot_rows(counts: Counts) -> Rows {
  counts.by_lot.keys().sorted().map(lot => [lot_text(lot), counts.by_lot[lot].with_commas()])
}

fn rejects(seen: Tally) -> Text {
  var unreadable: Rows = [], for_inspection: Rows = []
  for number in seen.exceptions.keys().sorted() {
    (name, record) = (seen.names.name_of(number), seen.exceptions[number])
    match record.verdict() {
      :accepted(_) => {}
      :no_valid_row => unreadable.push([name, "no row has a valid code"])
      :one_valid_row => unreadable.push([name, "only one row has a valid code"])
      :conflict => {
        lots = record.lots().sorted().map(lot_text)
        for_inspection.push([name, "reads as {lots.join(" and ")}"])
      }
    }
  }

  section("Unreadable bottles", unreadable) + section("Bottles for inspection", for_inspection)
}

fn period_row(period: Period) -> List<Text> {
  marks = (period.percent / percent_per_mark).round().to_int_clamped(0, 50)
  [
    "{period.first} to {period.last}",
    "{period.percent.to_fixed(1)}%",
    "#".repeat(marks) + if period.is_over_limit { " over the limit" } else { "" },
  ]
}

pub fn text(seen: Tally, counts: Counts, ink: Trend) -> Text {
  accepted = counts.by_lot.values().sum()
  "{seen.names.size().with_noun("bottle", "bottles")}: {accepted.with_commas()} accepted, "
    + "{counts.unreadable.with_commas()} unreadable, "
    + "{counts.for_inspection.with_commas()} for inspection\n"
    + section("Bottles by lot", lot_rows(counts), [:left, :right])
    + rejects(seen)
    + section(
      "Ink spread, as a share of the narrowest bar (limit {ink.limit}%)",
      ink.periods().map(period_row),
      [:left, :right],
    )
}

pub fn warning(period: Period) -> Text {
  printf.replace_control_chars(
    "warning: the bars are spreading: {period.percent.to_fixed(1)}% "
      + "on bottles {period.first} to {period.last}"
  )
}
