import test_tabs { open_tab }
import ./testing { books }

with test_tabs

test "the first visit shows the sample" {
  expect books(open_tab("/")) == ["112,310 L", "0 L", "42,000 L", "485,690 L"]
}
