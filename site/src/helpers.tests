// Ways to read the page back, which the page tests share.
import test_tabs { BrowserTab, css }

// One attribute of each match, where the matches are all of one parent's children of their tag.
pub fn attributes(tab: BrowserTab, selector: Str, name: Str) -> List<Text> {
  List.filled_by(tab.count(css(selector)), i => {
    tab.attribute(css("{selector}:nth-of-type({i + 1})"), name)
      else panic("an attribute is missing")
  })
}

// Where the slice draws each copy of a rod. The rod at the back is number 1.
pub fn copies(tab: BrowserTab, number: Int) -> List<Text> {
  attributes(tab, ".slice .rod:nth-of-type({number}) .body path", "transform")
}

// `part` is "body" or "core".
pub fn paint(tab: BrowserTab, number: Int, part: Str) -> Text? {
  tab.attribute(css(".slice .rod:nth-of-type({number}) .{part}"), "fill")
}

pub fn rod_count(tab: BrowserTab) -> Int { tab.count(css(".slice .rod")) }
