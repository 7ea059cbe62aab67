import test_tabs { css, open_tab }
import ../playing {
  address, bagshot, choose_role, choose_style, notebook, open_attic, open_muted, rao, skip_to_sale,
  step,
}

with test_tabs

test "a theory is penciled under the gestures, and judged against the answers" {
  tab = open_attic()
  step(tab, 6)
  address(tab, rao)
  expect tab.texts(notebook(rao, ".styles button")) == ["Plain 1", "Next 1", "Delayed 1"]

  choose_style(tab, rao, 1)
  expect tab.texts(notebook(rao, ".sentence")) == ["Bids with every glasses fold."]
  expect tab.texts(notebook(rao, ".beat i")) == ["", "bid", "bid"]
  expect tab.texts(notebook(rao, ".judgment")) == ["Fits so far, along with 2 others."]
  expect tab.count(notebook(bagshot, ".sentence")) == 0

  step(tab, 2)
  address(tab, rao)
  expect tab.texts(notebook(rao, ".beat i")) == ["", "bid", "bid", "no?"]
  expect tab.texts(notebook(rao, ".judgment")) == ["Clashes with 1 answer."]
  expect tab.texts(notebook(rao, ".ruled-out")) == ["Plain 0", "Delayed 0"]

  choose_style(tab, rao, 2)
  expect tab.texts(notebook(rao, ".beat i")) == ["", "arm", "bid+arm", "bid"]
  expect tab.texts(notebook(rao, ".judgment")) == ["That's it. Nothing else fits."]
  choose_role(tab, rao, "Cue: yawn")
  expect tab.texts(notebook(rao, ".judgment")) == ["Clashes with 2 answers."]

  choose_style(tab, rao, 2)
  expect tab.count(notebook(rao, ".beat i")) == 0
}

test "the right theory gets no special treatment before the answers single it out" {
  tab = open_attic()
  choose_style(tab, rao, 2)
  expect tab.texts(css(".judgment")) == ["Fits so far, along with 11 others."]
}

test "giving one gesture a second role makes the two roles trade" {
  tab = open_tab("/?evening=manor&seed=1")
  choose_style(tab, bagshot, 5)
  choose_role(tab, bagshot, "Sign: ear scratch")
  expect tab.texts(css(".sentence")) == ["Arms with a cough, then bids with the next ear scratch."]
}

test "each role shows its own gesture, in the editor and in the sale" {
  tab = open_muted("/?evening=manor&seed=1")
  choose_style(tab, bagshot, 5)
  choose_role(tab, bagshot, "Sign: hat tip")
  expect tab.count(css(".role [aria-pressed=true]")) == 2
  expect tab.attribute("Arms: ear scratch", "aria-pressed") == "true"
  expect tab.attribute("Sign: hat tip", "aria-pressed") == "true"
  skip_to_sale(tab)
  expect tab.texts(css(".crib li:has(.ear)")) == ["Arms"]
  expect tab.texts(css(".crib li:has(.hat)")) == ["Sign"]
}

// Bagshot's gestures are ear, hat, hat, ear, cough, hat, watch and ear.
test "a veto is penciled as a veto, and a cancel as a cancel" {
  tab = open_muted("/?evening=masque&seed=5")
  step(tab, 24)
  choose_style(tab, bagshot, 6)
  expect tab.texts(css(".sentence")) == ["Bids with every ear scratch, except right after a cough."]
  expect tab.texts(css(".beat i")) == ["bid", "", "", "bid", "veto", "", "", "bid"]
  choose_style(tab, bagshot, 7)
  choose_role(tab, bagshot, "Cancels: cough")
  expect tab.texts(css(".beat i")) == ["arm", "", "", "arm", "cancel", "", "void", "arm"]
}
