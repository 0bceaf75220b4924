// How a file's columns are found, and what the agent is told of those that aren't used.
import test_tabs { BrowserTab, css, open_tab }
import ./helpers { drop }

with test_tabs

const one_added = "claims.csv: 1 added, 0 already loaded"

fn loading(text: Str) -> BrowserTab {
  tab = open_tab("/files")
  drop(tab, "claims.csv", text)
  tab
}

fn report(tab: BrowserTab) -> List<Text> { tab.texts(css(".reports b, .reports p")) }

const with_times = """
  Claim,Receipt,Received,Down from,Down-to,Message
  C-301,R-2603,2027-01-07 10:00,2027-01-06 03:05,2027-01-06 03:50,It was down.
  """

test "a space or a dash in a heading counts as an underscore" {
  tab = loading(with_times)
  expect report(tab) == [one_added] and tab.count(css(".reports .success")) == 1
  tab.visit("/flights/ZQ260-0106/settle")
  expect tab.texts(css("tbody tr:has(input:checked) a")) == ["Andre Baptiste"]
  expect tab.texts(css(".counts")) == ["$2.67 in all 1 paid, 0 closed, 3 left"]
}

test "other headings aren't guessed at, and the report names them" {
  tab = loading(with_times.replace("Down from,Down-to", "start,end"))
  expect report(tab) == [one_added, "Ignored 2 headings: “start”, “end”."]
  expect tab.count(css(".reports .success")) == 0
  tab.visit("/flights/ZQ260-0106/settle")
  expect tab.texts(css(".counts")) == ["$4.67 in all 2 paid, 0 closed, 2 left"]
}

const messages: List<(Text, Text)> = [
  (",", "I could not:\nread my email;\njoin my call;\nsend a file;\ntext my family."),
  (",", "My speed tests:\n18:10\t0.0\n18:20\t0.0\n18:30\t0.0\n18:40\t0.0"),
  (";", "Dear Sir,\nI paid, and it never worked.\nRegards,\nOwen"),
]

test "a message that's full of other separators is loaded whole" {
  (separator, message) = messages[each(0..messages.size)]
  start = "claim,receipt,received,message\nC-301,R-5103,2027-01-07 10:00,".replace(",", separator)
  tab = loading("{start}\"{message}\"")
  expect report(tab) == [one_added]
  tab.visit("/claims/R-5103")
  expect tab.is_visible("Open (10)")
  expect tab.texts(css("blockquote p")) == ["“{message.replace("\n", " ").replace("\t", " ")}”"]
}

const tagged = """
  claim,receipt,received,message,tag,tag
  C-301,R-5103,2027-01-07 10:00,It never worked.,wifi,refund
  """

test "an unused column may be repeated, and is named once" {
  tab = loading(tagged)
  expect report(tab) == [one_added, "Ignored 1 heading: “tag”."]
  tab.visit("/claims/R-5103")
  expect tab.is_visible("Open (10)") and tab.texts(css("blockquote p")) == ["“It never worked.”"]
}

test "a column that's used may not be, and the report names it" {
  tab = loading(tagged.replace("tag,tag", "tag,Receipt"))
  expect report(tab) == [
    "claims.csv: 0 added, 0 already loaded",
    "The receipt column is repeated, so keep just one.",
  ]
  expect tab.stored(:local, "desk") is none
}
