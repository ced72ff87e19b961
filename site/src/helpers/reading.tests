// Reads the page's words and numbers.
import test_tabs { BrowserTab, css }

// One of the scoreboard's numbers.
pub fn count(tab: BrowserTab, label: Str) -> Int {
  place = tab.texts(css(".scoreboard dt")).find_where(it => it.equals_no_case_ascii(label))
    else panic("no such count")
  tab.texts(css(".scoreboard dd"))[place].replace(",", "").to_int() else panic("not a number")
}

pub const first_hint = "Drag from a hen to a peg, and on from peg to peg to her basket."
pub const stranded_hint = "Poppy has no route. Drag from her nest, peg by peg, to the red basket."

pub fn hint(tab: BrowserTab) -> Text { tab.texts(css(".hint"))[0] }

// Each hen's name, her eggs waiting with any warning, and her deliveries.
pub fn board(tab: BrowserTab) -> List<Text> { tab.texts(css(".board tbody tr")) }

// The name on each of the slots that are shown, once it has checked their numbers.
pub fn keepers(tab: BrowserTab) -> List<Text> {
  var names = List<Text>()
  for i, text in tab.texts(css(".slots li > button")) {
    names.push(text.strip_prefix("{i + 1} ") else panic("the slots are numbered in order"))
  }

  names
}

pub const all_open = List<Text>.filled(8, "Open")

pub fn only(slot: Int, hen: Str) -> List<Text> {
  List.filled_by(8, i => if i + 1 == slot { hen } else { "Open" })
}

pub fn tool(tab: BrowserTab) -> Text { tab.name_of(css("[aria-label=Tools] [aria-pressed=true]")) }
