import test_tabs { css, open_tab }
import ../rules/catalog { original }
import ../rules/chapters { chapters_of }
import ../rules/days { date_of }
import ../rules/diary { Diary }
import ../rules/helpers { ordering, sample_with }
import ./steps {
  answers, fill_in, open_sample, open_wedding, reopen, save_season, saved_wedding, go_to,
}

with test_tabs

test "the questions come one at a time, and the answers outlast a reload" {
  tab = open_tab("/?page=wedding")
  fill_in(tab, " Ana and Bo ")
  expect tab.texts(css("#prompt")) == ["When is the wedding?"] and tab.is_focused(css("#answer"))
  fill_in(tab, "2027-09-25")
  tab.click("Next")
  fill_in(tab, "Iris")
  expect tab.is_focused("Next: Frosts and losses")

  tab.reload()
  expect answers(tab)
    == ["Ana and Bo", "Saturday, September 25, 2027", "Monday, March 1, 2027", "Iris"]
}

test "a blank name or a mistyped year isn't taken" {
  tab = open_tab("/?page=wedding")
  fill_in(tab, "  ")
  expect tab.texts(css("#prompt")) == ["Who is getting married?"]
  reopen(tab, "Wedding day")
  fill_in(tab, "0027-09-25")
  expect tab.texts(css("#prompt")) == ["When is the wedding?"]
}

test "a number that doesn't fit is explained, and the old answer stands" {
  tab = open_sample("Frosts and losses")
  reopen(tab, "Losses")
  fill_in(tab, each("76", "-1", "some", "2.5", ""))
  expect tab.is_visible("Give a whole number from 0 to 75.")
  tab.reload()
  expect answers(tab) == ["May 5", "October 10", "7 days", "20 percent"]
}

test "a number can be typed with a comma, as the page writes it" {
  tab = open_sample("Zinnia")
  reopen(tab, "They would like")
  fill_in(tab, "1,200")
  expect answers(tab)[0] == "1,200 stems"
}

test "an answer is kept if she leaves without pressing Next" {
  tab = open_sample("Frosts and losses")
  reopen(tab, "Seasons swing by")
  tab.type("Slide to choose", "12")
  reopen(tab, "Losses")
  tab.type(css("#answer"), "35")
  go_to(tab, "Free beds")
  tab.back()
  expect answers(tab)[2..] == ["12 days", "35 percent"]
}

test "the browser's Back asks before it drops an answer that she's typing" {
  tab = open_sample("Frosts and losses")
  reopen(tab, "Losses")
  tab.type(css("#answer"), "35")
  tab.back()
  expect tab.browser_messages() == ["Leave without the answer that you’re typing?"]
  tab.click("Next")
  expect answers(tab)[3] == "35 percent"
}

test "each kind of field asks before its typing is lost, and only then" {
  (page, topic, field, text) = each(
    ("The wedding", "The couple", css("#answer"), "Ana and Bo"),
    ("The wedding", "Wedding day", css("#answer"), "2027-09-25"),
    ("Frosts and losses", "Losses", css("#answer"), "35"),
    ("Frosts and losses", "Losses", css("[type=range]"), "35"),
    ("Free beds", "Free beds", css("#bed-0"), "Top bed"),
  )
  tab = open_wedding(sample_with([]), page)
  reopen(tab, topic)
  tab.type(field, text)
  match each("link", "back", "reload") {
    "link" => go_to(tab, "Cooler and tunnel")
    "back" => tab.back()
    else => tab.reload()
  }

  was_kept = saved_wedding(tab) != sample_with([])
  expect tab.browser_messages().is_empty() == was_kept
}

test "a frost on the 31st moves to the end of a shorter month" {
  tab = open_tab("/?page=frosts")
  tab.type("Day", "31")
  tab.type("Month", "April")
  tab.click("Next")
  expect answers(tab)[0] == "April 30"
}

test "the tunnel's answers go with the tunnel, and come back with it" {
  tab = open_tab("/?page=shelter")
  tab.click("No")
  tab.click("Yes")
  for number in ["44", "12", "3"] { fill_in(tab, number) }

  reopen(tab, "A tunnel")
  tab.click("No")
  expect answers(tab) == ["No", "No"]
  tab.reload()
  reopen(tab, "A tunnel")
  tab.click("Yes")
  expect answers(tab) == ["No", "Yes", "44 feet", "12 days", "3 days"]
}

test "two tabs add to the same notebook" {
  (first, second) = (open_tab("/?page=wedding"), open_tab("/?page=wedding"))
  reopen(second, "Signed")
  second.type(css("#answer"), "Iris")
  fill_in(first, "Ana and Bo")
  second.click("Next")
  expect answers(first) == ["Ana and Bo", "to come", "Iris"]
}

test "a bed that's added in one tab isn't lost to a list that's open in another" {
  (first, second) = (open_wedding(sample_with([]), "Free beds"), open_tab("/?page=beds"))
  reopen(first, "Free beds")
  reopen(second, "Free beds")
  second.click("Add a bed")
  second.type("Feet long, bed 4", "25")
  second.click("Next")
  first.type("Feet long, bed 1", "70")
  first.click("Next")
  expect answers(second)[0] == "4 beds, 185 feet"
}

fn other_than(answer: Answer) -> Answer {
  match answer {
    :yes | :flower(_) => :no
    :no => :yes
    :number(number) => :number(number + 1)
    :words(words) => :words("{words} again")
    :date(date) => :date(date_of(date.day_number() + 1))
    :yearly(date) => :yearly(Yearly { month: date.month + 1, day: date.day + 1 })
    :beds(beds) => :beds(beds + [FreeBed { name: "New bed", feet: 5 }])
    :flowers(ids) => :flowers(ids[1..])
    :picking(picking) => :picking(if picking == :often { :weekly } else { :often })
  }
}

test "every open question takes in an answer from another tab, so moving on doesn't undo it" {
  set_time_limit(2m)
  wedding = sample_with(ordering(["zinnia", "mint"]))
  tab = open_wedding(wedding, "The wedding")
  for chapter in chapters_of(wedding, original, none) {
    go_to(tab, chapter.title)
    for question in chapter.questions {
      reopen(tab, wording_of(question).label)
      changed =
        wedding.given(question, other_than(wedding.counted(question) else panic("no answer")))
      save_season(tab, Diary.of(changed))
      tab.press_in(css(`.open-question .primary, .choice[aria-pressed="true"]`), "enter")
      expect saved_wedding(tab).counted(question) == changed.counted(question)
      save_season(tab, Diary.of(wedding))
    }
  }
}

test "starting over asks first, and resetting the sample spares her own wedding" {
  tab = open_tab("/?page=wedding")
  fill_in(tab, "Ana and Bo")
  tab.click("Start over")
  tab.click("Cancel")
  tab.click("Flowers for a Fixed Date")
  tab.click("See a sample wedding")
  tab.click("Reset the sample")
  tab.click("Yes, start over")
  tab.click("Go on with my wedding")
  expect answers(tab)[0] == "Ana and Bo"

  tab.click("Start over")
  tab.click("Yes, start over")
  tab.click("Begin the interview")
  expect tab.value(css("#answer")) == "" and answers(tab) == ["to come", "to come", "to come"]
}
