import test_tabs { css, open_tab }

test "the page opens on the village and its people" with test_tabs {
  tab = open_tab("/")
  expect tab.texts(css(".guide dt")) == ["The baker", "Mrs. Pell", "Farmer Dunn", "Parson Quill"]
}
