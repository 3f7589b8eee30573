import ./helpers { read_sketch }

fn side_text(side: [Part]) -> Text {
  side.map(part => "{part.line.pass + 1}:{part.from / 100}-{part.to / 100}").join(" ")
}

// Returns a line for each share, such as "2 > [2:0-50] [3:0-50]", with its upper and lower parts.
fn shares_of(rows: [Str]) -> List<Text> {
  found = read_sketch("|0        |100\n" + rows.join("\n"))
  divide(parts.cut(found.passes, found.lanes), found.lanes, found.passes.size).map(share => {
    lane = share.lane.map(index => "{index + 1}") else "closed"
    "{lane} {share.way.arrow.label} [{side_text(share.upper)}] [{side_text(share.lower)}]"
  })
}

const solid = `-----------`

test "the lane with the most line is chosen, whatever the patterns" {
  expect shares_of([`- - - - - -`, ` <`, solid, ` >`, `==========`])
    == ["1 < [1:0-100] [2:0-90 2:90-100]", "2 > [] [3:0-90]"]
}

test "in a tie, a > lane is chosen, and then the lower number" {
  expect shares_of([solid, ` <`, solid, ` >`, solid, ` >`, solid])
    == ["2 > [2:0-100] [3:0-100]", "3 > [] [4:0-100]", "1 < [1:0-100] []"]
}

test "line that a run has no longer counts, and a lane with none left gets no run" {
  expect shares_of([solid, ` >`, solid, ` >`, solid, ` <`, solid])
    == ["1 > [1:0-100] [2:0-100]", "3 < [3:0-100] [4:0-100]"]
}

test "a lane is only driven if it has just one of < and >" {
  expect shares_of([solid, each("", ` < >`, ` v`), solid])
    == ["closed > [1:0-100] []", "closed > [2:0-100] []"]
  expect shares_of([solid, ` <  v`, solid]) == ["1 < [1:0-100] [2:0-100]"]
}

test "a pass gets one run for all that's left of it" {
  expect shares_of([solid, ` <   <`, `   -----`])
    == ["1 < [1:30-70] [2:30-70]", "closed > [1:0-30 1:70-100] []"]
}
