// Reads a file that needs a name and may have a size.
fn rows_of(text: Str) -> Text {
  var rows = List<Text>()
  each_row(text, ["name"], ["size"], row => {
    rows.push("{row.line()}:{row.required("name")}/{row.optional("size") else "-"}")
  })

  rows.join(" ")
}

fn problems_of(text: Str) -> Text {
  _ = rows_of(text) catch invalid { return invalid.problems.join("; ") }
  "none"
}

test "a file is read as a spreadsheet saves it" {
  expect rows_of("\u{feff}Size, Name ,note\r\n3,\"Lee, Ann\",hi\r\n,,\r\n, Bo ,\r\n")
    == "2:Lee, Ann/3 4:Bo/-"
  expect rows_of("name\nAnn") == "2:Ann/-"
}

test problems_of {
  ""                      => `there's no "name" column`
  "nam,size\n"            => `there's no "name" column; unknown column "nam"`
  "name,size\n,1\nA,\n,2" => "line 2: name is blank; line 4: name is blank"
}

test "a row that breaks the CSV ends the list of problems" {
  expect problems_of("name,size\n,1\nA\n,2")
    == "line 2: name is blank; line 3: a row has a different number of cells than the header"
}

test "wherever quote marks stray, each row is read or the file is refused" {
  marked = each(0..512)  // It has a bit for each of the nine cells.
  var mark: Str = each(`"`, `"late`), text = "name,size,note\n"
  later_mark = each(`"`, `5"`)
  for at in 0..9 {
    if ((marked >> at) & 1) == 1 {
      text.add(mark)
      mark = later_mark
    } else {
      text.add("x")
    }

    text.add(if at % 3 == 2 { "\n" } else { "," })
  }

  var lines = List<Int>()
  each_row(text, ["name"], ["size"], row => lines.push(row.line())) catch _ {
    expect marked != 0
    return
  }

  expect lines == [2, 3, 4]
}

test "a note may have several lines, or many commas" {
  expect rows_of("name,size,note\nAnn,1,\"late,\nagain\"\nBo,2,\"a, b, c\"") == "2:Ann/1 4:Bo/2"
}
