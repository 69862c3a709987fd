// What several files' tests of the page share.
import test_tabs { BrowserTab, open_blank_tab }

pub fn open_on_touch_screen(address: Str, width: Int = 360, height: Int = 740) -> BrowserTab {
  tab = open_blank_tab()
  tab.add_touch_screen()
  tab.resize(width, height)
  tab.visit(address)
  tab
}
