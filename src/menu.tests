fn shown_lines(
  columns: tui.Dimension,
  rows: tui.Dimension,
  offers: [Offer],
  marked: Row,
) -> List<Text> {
  text = frame(ScreenSize { columns, rows }, "Brine", offers, marked).text()
  text.lines().map(line => copy line.trim()).filter(line => line != "")
}

const two_offers = [
  Offer { name: "Brine", can_be_chosen: true },
  Offer { name: "The old pump", can_be_chosen: false },
]

test "the menu has a heading, its rows and its help" {
  expect shown_lines(80, each(9, 23), two_offers, :back) == [
    "Where next?",
    "> Back to Brine",
    "Finish my visit",
    "Brine",
    "The old pump (not ready)",
    "Press Up and Down to move, Enter to choose or Esc to go back.",
    "Finishing or choosing an exhibit clears what you have done.",
  ]
}

test "Up and Down pass every row, and stop at the ends" {
  rows: List<Row> = [:back, :finish, :exhibit(0), :exhibit(1)]
  expect rows.map(row => row.above()) == [:back, :back, :finish, :exhibit(0)]
  expect rows.map(row => row.below(2)) == [:finish, :exhibit(0), :exhibit(1), :exhibit(1)]
}

test "a narrow menu shortens a name, and still says that it isn't ready" {
  expect shown_lines(22, 23, two_offers, :exhibit(1)).has("> The old… (not ready)")
}

test "a very short menu gives up its help, and then its heading" {
  all: List<Text> = ["Where next?", "(more above)", "> Brine", "(more below)"]
  (rows, first, end) = each((4, 0, 4), (3, 1, 4), (2, 2, 4), (1, 2, 3))
  expect shown_lines(80, rows, two_offers, :exhibit(0)) == all[first..end]
}

type Columns = Int where 20 <= it <= 100
type Rows = Int where 3 <= it <= 50
type ExhibitCount = Int where 1 <= it <= 50

test "the marked row is in view among its neighbors, and the menu says where there's more" (
  columns: Columns,
  rows: Rows,
  count: ExhibitCount,
  downs: u8,
) {
  names = List.filled_by(count, index => "Level {index}")
  var marked = Row.back
  for _ in 0..downs { marked = marked.below(count) }
  lines = shown_lines(columns, rows, names.map(name => Offer { name, can_be_chosen: true }), marked)

  var all: List<Text> = ["Back to Brine", "Finish my visit"] + names
  position = min(Int(downs), count + 1)
  all[position] = "> {all[position]}"
  in_view = lines.filter(line => all.has(line))
  expect in_view.has(all[position])

  first = all.find(in_view[0]) else panic("it's one of them")
  expect in_view == all[first..first + in_view.size]
  expect lines.has("(more above)") == (first > 0)
  expect lines.has("(more below)") == (first + in_view.size < all.size)
}

test "the mark is drawn whatever the size and the names" (name: Text) {
  offers = [Offer { name, can_be_chosen: false }]
  lines = shown_lines(each(1, 2, 14, 15, 80), each(1, 2, 5, 23), offers, :exhibit(0))
  expect lines.any(line => line.starts_with(">"))
}
