import test_tabs { BrowserTab, css }

// The numbers in the picture of the street, from left to right.
pub fn drawn_street(tab: BrowserTab) -> Text {
  var numbers = List<Text>()
  for place in 0..tab.count(css(".stand")) {
    numbers += tab.texts(css(".stand[data-place='{place}'] .plate"))
  }

  numbers.join(" ")
}
