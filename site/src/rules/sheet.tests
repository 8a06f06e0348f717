const header = "episode,kind,in,out,name"

fn complaints(text: Str) -> List<(Int, Text)> {
  read(text).complaints.map(complaint => (complaint.row, copy complaint.reason))
}

test "columns are found by name, whatever their order, case and spaces" {
  text = "\u{feff}Title, OUT ,notes,Name,Retells,in,,KIND,notes,Episode\r\nt,o,x, \"a, b\" ,r,i,,k,y,\u{a0}e \r\n"
  expect read(text) == Sheet {
    rows: [
      Row {
        number: 2,
        episode: "e",
        kind: "k",
        start: "i",
        end: "o",
        name: "a, b",
        retells: "r",
        title: "t",
      },
    ],
  }
}

test "rows are counted from the header as a spreadsheet would, and blank ones are passed over" {
  text = ",,\n\n{header},notes\n1,,,,\"Two\nlines\"\n\n , ,,\n,,,,,Only a note\n2\n"
  expect read(text).rows.map(row => (row.number, copy row.episode, copy row.name))
    == [(2, "1", "Two\nlines"), (6, "2", "")]
  expect complaints(text) == []
}

test "a name may have quotes in it" {
  text = "{header}\n1,,,,The 12\" single\n1,,,,\"Run\" she said\n1,,,,\"Say \"\"when\"\"\""
  expect read(text).rows.map(row => copy row.name)
    == [`The 12" single`, `"Run" she said`, `Say "when"`]
}

test "a header needs each column once, and a scene under it" {
  expect complaints("episode,kind,in,name\n1,story,x,y") == [(1, "The header has no “out” column.")]
  expect complaints("episode,in,out,name,title,Title\n1") == [
    (1, "The header has no “kind” column."),
    (1, "The header has more than one “title” column."),
  ]
  expect complaints("{header}\n,,,,\n") == [(1, "There are no scenes under the header.")]
  expect complaints(each("", "\n,,\n")) == [(1, "The file is empty.")]
}

test "a quote that's never closed is named by its row, and the rows above it are still read" {
  text = "\n{header}\n1,,,,\"Two\nlines\"\n\n2,,,,\"Oops\n3,,,,Lost\n"
  expect complaints(text)
    == [(4, "The file can't be read from here on, since a quote isn't closed.")]
  expect read(text).rows.size == 1
  expect complaints("\"{header}\n1").map(complaint => complaint.0) == [1]
}

test "any text has a row or a complaint" (text: Text, has_header: Bool) {
  expect read(if has_header { "{header}\n{text}" } else { text }) != Sheet {}
}
