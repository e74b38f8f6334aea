// What the page tests share.
import test_tabs { BrowserTab, css }

pub fn spot(number: Int) -> Text { css("#spot-{number}") }

pub fn tile_label(tab: BrowserTab, number: Int) -> Text { tab.name_of(spot(number)) }
