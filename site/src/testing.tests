// Helpers for the page's tests.
import test_tabs { BrowserTab, css }

// The diagram's lines, each as "later-earlier".
pub fn lines(tab: BrowserTab) -> Set<Text> {
  var found = Set<Text>()
  for at in 1..=tab.count(css(".diagram .line")) {
    found.add(
      tab.attribute(css(".diagram > .line:nth-of-type({at})"), "data-line")
        else panic("a line has no ends")
    )
  }

  found
}

pub fn these(words: Str) -> Set<Text> { Set.of(words.words().list().map(word => Text(word))) }

// The dates in the box that a deposit heads.
pub fn dates(tab: BrowserTab, head: Int) -> Text {
  tab.texts(css(".box[data-head='{head}'] .dates")).join(" and ")
}
