import test_tabs { BrowserTab, css, open_tab }
import ../rules/catalog { original }
import ../rules/helpers { ordering, replacing, sample_with }
import ../rules/notebook { Notebook }
import ../rules/questions { Question }
import ./steps { answers, open_sample, open_wedding, go_to }

with test_tabs

fn change(tab: BrowserTab, field: Str, text: Str) {
  go_to(tab, "The catalog")
  tab.click("Edit China aster")
  tab.type(field, text)
  tab.click("Save")
}

test "a longer growing time moves the sowing, until the catalog is restored" {
  tab = open_sample("The catalog")
  change(tab, "Days, sowing to bloom", "120")
  tab.reload()
  go_to(tab, "China aster")
  expect tab.texts(css(".figures dd"))[0] == "May 8"

  go_to(tab, "The catalog")
  tab.click("Restore")
  tab.click("Restore them")
  go_to(tab, "China aster")
  expect tab.texts(css(".figures dd"))[0] == "May 18"
}

test "a number that can't be isn't saved" {
  tab = open_tab("/")
  change(tab, "Inches apart", "0")
  expect tab.has_text(css("dialog"), "Give 2 to 72 inches.")
  tab.type("Inches apart", "6")
  tab.type("Days indoors first", "110")
  tab.click("Save")
  expect tab.has_text(css("dialog"), "It has to go outdoors before it blooms.")
  tab.click("Cancel")
  tab.click("Edit China aster")
  expect tab.value("Days indoors first") == "35"
}

test "a flower of her own can be requested, and outlasts a restore" {
  tab = open_tab("/?page=catalog")
  tab.click("Add a flower")
  tab.type("Name", "Corncockle")
  tab.click("Save")
  tab.click("Restore")
  tab.click("Restore them")
  go_to(tab, "The couple’s wishes")
  tab.click(css(".gallery button", text: "Corncockle"))
  tab.click("Next: Corncockle")
  expect tab.texts(css("h1")) == ["Corncockle"]
}

test "a flower that's removed leaves the wedding, and Undo brings it back with its answers" {
  tab = open_sample("The catalog")
  tab.click("Remove China aster")
  tab.click("Remove")
  expect tab.count(css("nav .sprig")) == 6
  tab.click("Undo")
  go_to(tab, "China aster")
  expect answers(tab) == ["50 stems", "Yes", "2 sowings", "7 days", "No", "Yes"]
}

test "a flower that's removed is no longer counted among their wishes" {
  tab = open_sample("The catalog")
  tab.click("Remove China aster")
  tab.click("Remove")
  go_to(tab, "The couple’s wishes")
  expect answers(tab) == ["5 flowers"]
}

fn pages_without_asters(order: List<Text>) -> List<Text> {
  catalog = original.filter(flower => flower.id != "china_aster")
  tab = open_wedding(sample_with(ordering(order)), "The wedding", catalog: catalog)
  var texts = List<Text>()
  for title in tab.texts(css("nav .name")) {
    go_to(tab, title)
    texts.append(tab.texts(css("main")))
  }

  tab.close()
  texts
}

test "every page reads as if a removed flower had never been asked for" {
  set_time_limit(2m)
  never_asked = pages_without_asters(["zinnia"])
  for at, text in pages_without_asters(["china_aster", "zinnia"]) { expect text == never_asked[at] }
}

test "an open editor takes in another tab's change" {
  (first, second) = (open_tab("/?page=catalog"), open_tab("/"))
  first.click("Edit China aster")
  change(second, "Inches apart", "9")
  expect first.value("Inches apart") == "9"
}

test "the sample doesn't invite her to play with the catalog, which her own wedding shares" {
  tab = open_wedding(sample_with(ordering(["amaranth"])), "The wedding")
  tab.visit("/")
  tab.click("See a sample wedding")
  expect tab.has_text(css(".sample-notice"), "Change whatever you like.")
  go_to(tab, "The catalog")
  expect tab.texts(css(".sample-notice")) == [
    "The sample shares this catalog, so a change here changes your own wedding too. Go to my own wedding",
  ]
  tab.click("Remove Amaranth")
  expect tab.has_text(css("dialog"), "It will drop out of your own wedding too.")
}

test "she's warned just when a removal would close a chapter of her own, whichever wedding is open" {
  order = Question { topic: :order }
  with_substitute = sample_with(replacing("peony", "phlox"))
  wedding = each(Notebook(), with_substitute).given(order, :flowers(["amaranth", "peony"]))
  tab = open_wedding(wedding, "The wedding")
  her_chapters = tab.texts(css("nav .name"))
  if each(false, true) {
    tab.visit("/")
    tab.click("See a sample wedding")
  }

  go_to(tab, "The catalog")
  for name in ["Amaranth", "Annual phlox", "Astilbe", "China aster"] {
    tab.click("Remove {name}")
    expect tab.has_text(css("dialog"), "It will drop out") == her_chapters.has(name)
    tab.click("Cancel")
  }
}
