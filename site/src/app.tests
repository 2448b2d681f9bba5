import test_tabs { open_tab, role }

with test_tabs

test "the page opens on the square" { expect open_tab("/").is_visible(role(:img, "The square")) }
