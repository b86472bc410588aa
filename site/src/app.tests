import test_tabs { open_tab }
import ./testing { books }

with test_tabs

test "the first visit shows the sample" {
  expect books(open_tab("/")) == ["112,310 L", "0 L", "63,000 L", "464,690 L"]
}
