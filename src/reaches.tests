import ./fixtures { reach_header, refusal }

test "a reach can flow into one that's listed later" {
  reaches = parse(reach_header + "a,Alder,b,10\nb,Alder,,25.5\n")
  expect reaches.all == [
    Reach { id: "a", river: "Alder", area: 10_000_000, into: 1, line: 2 },
    Reach { id: "b", river: "Alder", area: 25_500_000, into: none, line: 3 },
  ]
  expect reaches.find("b") == 1 and reaches.find("c") is none
}

test "a spreadsheet's export is read, whatever its columns' order" {
  reaches = parse("\u{feff}Area_km2, Reach ,Note,River,Flows_Into\r\n3, 007 ,x,\"Ill, Upper\",\r\n")
  expect reaches.all
    == [Reach { id: "007", river: "Ill, Upper", area: 3_000_000, into: none, line: 2 }]
}

test "rows of blank cells are skipped" {
  expect parse(reach_header + "a,A,,1\n,,,\n , ,,\n").all.size == 1
}

test "a blank row is skipped even if it's short, or above the header" {
  expect refusal(
    each(reach_header + "a,A,,1\n \n", reach_header + ",\na,A,,1", ",,,\n{reach_header}a,A,,1"),
    parse,
  ) == "accepted"
}

test "a mistake in a header that isn't on line 1 is given its own line" {
  expect refusal("\n\nreach,river,area_km2\n", parse)
    == "3: the header has no column named flows_into"
}

test "what isn't a river network is refused, with its line" {
  expect refusal(reach_header, parse) == "1: there are no reaches"
  expect refusal("reach,river,area_km2\n", parse) == "1: the header has no column named flows_into"
  expect refusal(reach_header + ",A,,1", parse) == "2: reach is blank"
  expect refusal(reach_header + "a,A,,", parse) == "2: area_km2 is blank"
  expect refusal(reach_header + "a,A,,-1", parse) == `2: "-1" isn't a drainage area`
  expect refusal(reach_header + "a,A,,1\na,B,,1", parse) == "3: reach a is already on line 2"
  expect refusal(reach_header + "a,A,z,1", parse)
    == "2: reach a flows into z, which isn't listed (an outlet's is blank)"
  expect refusal(reach_header + "a,\"A,,1", parse) == "2: a quote isn't closed"
}

test "a loop is refused, and a reach that's in it is named" {
  expect refusal(reach_header + "a,A,a,1", parse) == "2: reach a flows back into itself"
  expect refusal(reach_header + "sea,A,,1\nfeeder,A,b,1\nb,A,c,1\nc,A,b,1", parse)
    == "4: reach b flows back into itself"
}

test "a file is refused just if it has a loop, and then by a reach that's in one" (
  draws: List<u8>,
) {
  if draws.is_empty() { return }
  links = draws.map(draw => Int(draw) % (draws.size + 1))  // The last number is the sea.
  var text = copy reach_header, looped = List<Text>()
  for at, link in links {
    text.add(if link == links.size { "r{at},,,1\n" } else { "r{at},,r{link},1\n" })

    var reached = link
    for _ in links {
      if reached != at and reached != links.size { reached = links[reached] }
    }

    if reached == at { looped.push("{at + 2}: reach r{at} flows back into itself") }
  }

  if looped.is_empty() {
    expect parse(text).all.map(reach => reach.into else links.size) == links
  } else {
    expect looped.has(refusal(text, parse))
  }
}
