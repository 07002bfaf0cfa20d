// What earlier versions of the page saved still opens. pull_switch.tests has a season from before
// there was a switch.
import test_tabs { css }
import ./steps { fill_in, open_saved_text, reopen, go_to }

with test_tabs

const before_seasons = `{"answers":[[{"topic":"couple"},{"words":"Ann"}],`
  + `[{"topic":"wedding_date"},{"date":"2027-09-18"}],`
  + `[{"topic":"start_date"},{"date":"2027-02-01"}],`
  + `[{"topic":"grower"},{"words":"Hazel"}],`
  + `[{"topic":"last_frost"},{"yearly":{"month":5,"day":5}}],`
  + `[{"topic":"first_frost"},{"yearly":{"month":10,"day":10}}],`
  + `[{"topic":"swing"},{"number":7}],[{"topic":"losses"},{"number":20}],`
  + `[{"topic":"beds"},{"beds":[{"name":"Bed","feet":200}]}],`
  + `[{"topic":"bed_width"},{"number":36}],`
  + `[{"topic":"has_cooler"},"no"],[{"topic":"has_tunnel"},"no"],`
  + `[{"topic":"order"},{"flowers":["zinnia"]}],`
  + `[{"topic":"stems","flower":"zinnia"},{"number":80}],`
  + `[{"topic":"pinches","flower":"zinnia"},"no"],`
  + `[{"topic":"picking","flower":"zinnia"},{"picking":"often"}]]}`

test "a wedding from before there were seasons opens, and takes a new answer" {
  tab = open_saved_text(before_seasons)
  tab.click("Go on with my wedding")
  expect tab.texts(css(".greeting, .letter li")) == ["Dear Ann,", "Zinnia, apricot 80 stems"]

  go_to(tab, "Zinnia")
  reopen(tab, "They would like")
  fill_in(tab, "40")
  tab.reload()
  expect tab.texts(css(".figures dd")) == ["Jun 11", "140", "27 feet"]
}

test "a date that an earlier page took back by saving \"no\" is still unanswered" {
  tab = open_saved_text(before_seasons.replace(`{"date":"2027-09-18"}`, `"no"`))
  tab.click("Go on with my wedding")
  expect tab.texts(css("#prompt")) == ["When is the wedding?"] and tab.value(css("#answer")) == ""

  fill_in(tab, "2027-09-18")
  go_to(tab, "The letter")
  expect tab.texts(css(".letter li")) == ["Zinnia, apricot 80 stems"]
}
