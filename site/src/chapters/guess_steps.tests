// A helper for making chapter 3's guess on the page.
import test_tabs { BrowserTab, css }

pub fn guess_features(tab: BrowserTab, labels: [Str]) {
  for label in labels { tab.click(css("#guess button", text: label)) }
}
