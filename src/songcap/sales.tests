import ./ledger { sales_from_csv }
import ./movements
import ./samples { date }

test "the sales' columns are found by name, and one that's missing or repeated is refused" {
  expect sales_from_csv("copies,date,edition\n3,2021-01-01,CD\n")
    == [Sale { edition: "CD", date: date("2021-01-01"), copies: 3 }]
  expect sales_from_csv("edition,date\n") fails csv.RecordError { column: "copies", .. }
  repeated =
    each("edition,date,copies,copies\nCD,2021-01-01,1,2\n", "edition,date,copies, copies\n")
  expect sales_from_csv(repeated) fails SaleProblem.extra_column("copies")
}

table Heading | text: Str {
  edition     | "edition"
  date        | "date"
  copies      | "copies"
  padded      | " copies\t"
  capitals    | "Copies"
  note        | "note"
  nameless    | ""
}

// How a row of the sales is typed. `remark` goes in every column that isn't one of the three.
data Typed { copies: u16, has_commas: Bool, remark: Remark }

table Remark | text: Str {
  nothing    | ""
  number     | "4000"
  ditto      | `"`
}

fn Typed.line(self, headings: [Heading]) -> Text {
  cells: List<Text> = headings.map(heading => match heading {
    :edition => "CD"
    :date => "2021-01-01"
    :copies | :padded => if @has_commas { Int(@copies).with_commas() } else { "{@copies}" }
    else => "{@remark.text}"
  })

  cells.join(",")
}

test "the sales are accepted just if every row is counted as typed, and no cell is ignored" (
  order: [u8; 3],
  others: [(Heading, Size)?; 2],
  typed: List<Typed>,
) {
  var headings = [Heading.edition, :date, :copies].sorted_by(heading => order[Int(heading)])
  for (heading, at) in others.filter_map(each => each) {
    headings.insert(at % (headings.size + 1), heading)
  }

  lines = [headings.map(heading => heading.text).join(",")] + typed.map(row => row.line(headings))
  file = lines.join("\n")
  sold: List<Int>? = sales_from_csv(file).map(sale => Int(sale.copies)) catch _ { none }
  moved: List<Int>? = movements.from_csv(file).map(row => row.copies) catch _ { none }

  has_stray_cell = headings.size > 3 or typed.any(row => row.has_commas and row.copies >= 1000)
  expect sold == if has_stray_cell { none } else { typed.map(row => Int(row.copies)) }
  expect moved == sold
}
