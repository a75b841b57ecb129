import test_tabs { css, open_tab }

test "the page draws a crowd" with test_tabs { expect open_tab("/").count(css(".portrait")) == 24 }
