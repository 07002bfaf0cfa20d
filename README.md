# Flowers for a Fixed Date

This page is for a flower grower who is asked, months ahead, to promise stems for a wedding. It
tells her how many she can promise, and when to sow them. Here and in the code, "she" is that
grower.

It interviews her about her dates, frosts and beds, and then about each flower that the couple want.
It plays each flower through an early, an ordinary and a late year, which it calls the three
seasons, and through every year between. Where a flower falls short, it suggests another way to grow
it, or a substitute of a like color. It ends in an almanac, which has a sowing calendar, a seed
order, bed lengths and a letter to the couple. She can plan a whole season of weddings on one farm.

Everything is saved in her browser, and nothing is sent anywhere. **The catalog's growing times are
made up,** so she should edit them before she sends a real letter.

## Running it

The page is written in Stet, whose pages are experimental. It has been tried only in Chromium.

    stet run        # serves it at http://127.0.0.1:8080
    stet release    # writes site/dist, which any file host can serve

**See a sample wedding** opens a finished one to explore. To plan your own, choose **Begin the
interview**, and give these answers.

| Chapter | Answers |
|-|-|
| The wedding | Ann; September 18, 2027; sowing from February 1, 2027; signed Hazel |
| Frosts and losses | May 5; October 10; a swing of 7 days; losses of 20 percent |
| Free beds | one bed, 200 feet long, with no name or date; 36 inches wide |
| Cooler and tunnel | No; No |
| The couple's wishes | Zinnia |
| Zinnia | 80 stems; not pinched; picked twice a week |

The Zinnia chapter then says "You can promise 80 of 80 stems", and so the letter promises Ann 80.
The seed order is for 330 seeds, and the bed is clear by October 17. The calendar has these chores.

| Day | Chore |
|-|-|
| June 11 | Start 330 seeds indoors. |
| July 2 | Plant out 280 plants in Bed 1, 0–53 ft. |
| August 20 | Start picking twice a week. |
| September 16 | Cut daily through September 17, for 80 stems. |

Now open **The season**, and choose **Add a wedding**. Make it Bea's, on September 11, 2027, with
sowing from February 1 and 120 zinnias that are grown in the same way. She gets 80 stems from Ann's
planting, and 40 from 140 plants of her own, which are started on June 4 and take 27 feet.

## What is proved, and what is only tested

A proof holds for any answers and any catalog within their limits, which are checked as they're
typed or read. The proofs are about the plan, so the steps on either side of it are only tested.
Those are saving each answer for the right wedding without disturbing the others, reading old saves,
turning answers into dates, frosts, beds and ways of growing, giving every wedding the same farm and
catalog, and all that the page draws and words, including the calendar's and the seed order's
figures.

**The letter promises only stems that are there, after losses, in every year from early to late.**
It's proved that each flower is listed once, for its shares and all that its own plants are sure of,
and never for more than was wanted. No stem is counted from a plant that's dead, pulled, in bud,
over or not yet planted out. The plants are perennials that she has, or sowings that have ground and
are among the wedding's chores. None is sown or planted out too soon, and they bloom and yield as
"Growing" says below. The letter's total is only tested, and so is that the calendar has every
shared sowing and none that isn't counted on.

**No stem is promised to two couples.** It's proved that each promise holds the fewest plants that
are sure to give it, and that on no day are more held than a planting or her perennials have. It's
proved too that a share is only of what can be shared, with that planting's bloom and yield. That a
wedding takes all that's free before it sows, and whom its chapter names as holding plants, are only
tested.

**A wedding's own answers never change one that was booked before it.** That's proved for adding a
wedding, removing it and changing its answers. So is that the weddings have one answer to each
question about the farm, and that making one wedding into a season keeps just its answers. Which
questions are the farm's is only tested.

**No stretch of bed holds two crops at once, in any year from early to late.** That's proved, within
a wedding and between weddings. So is that no stretch runs off its bed, starts before the bed is
free, or is in the tunnel without being meant for it.

**Nothing is cut from ground that has been cleared.** That's proved, for a sowing's own wedding and
for any that shares it. It's proved that a "Clear by" is never too soon for its sowing or too late
for its pull, and that the Pull chores are for just the flowers that are due one, on the right day.
It's only tested that an annual's ground is freed at all, and no later than it need be, and that
each flower has one such chore, with the right stretches.

**A crop gets the plants that it needs, or else all the room that the plan finds.** It's proved that
a planting falls short only if more plants would give no more stems, or would need at least a length
that didn't fit, whichever bed it waited for. A sowing gets less than it asks for only if no bed
that's open to it has another place that's empty for its whole stay. Every plant has a whole place,
and so does every tuber, corm or plant that's ordered to go straight in, of which only the catalog's
percentage is counted on. The rest of sizing is only tested: the sowing days, which runs of bed are
taken, that a length is refused only for want of room, that no longer one would fit, that nothing is
wasted, and that the plan keeps each crop as it was sized.

**The reason given for a shortfall agrees with the bloom of the wedding's own plants.** It's proved
that every shortfall gets a reason. Want of room, plants or age is blamed only if no year has a gap,
and anything else only if some year has one. A late start is blamed only if every sowing opens after
the cutting in a late year, and frost only if all are over before it in an early one. A lull is
blamed only if the three seasons have no gap, and then a year between them is named. Any year that's
named gives just what's promised, with the shares. Finding the three seasons' gaps, choosing among
reasons that agree, and choosing when and which year to name otherwise are only tested.

**Answers on an abandoned branch stop counting, and return intact.** It's proved, for one wedding,
that a valid answer counts just while its question is asked, and replaces no other. Once there's a
plan, it and the letter ignore every abandoned answer, even about a substitute that's no longer
needed. They come back as they were when she changes an answer back, even if she answered a question
on the other branch. It's only tested which answers open which questions, that the interview shows
all that the plan depends on, and that offers ignore abandoned answers.

**She's warned of days gone by, and of work that a removal would change.** It's proved that just the
right flowers are found overdue, each with its first day, the earliest first. Given a wedding's
chores with a removal and without it, it's proved that just the flowers whose past sowings or
plantings differ are named. Making those two lists is only tested.

**Planning never stops the page.** It's proved that working out every wedding's plan ends without a
crash, unless memory runs out. That every page can then be drawn is only tested.

It's also proved that a substitute is of a like color and is asked only for the missing stems, and
that Start over, Restore and removing a wedding run only after a yes. Every other rule below is only
tested, as are the suggestions, the calendar's other chores, and that a substitute that she chooses
gets a crop. Slow models size, share and cut generated weddings again, day by day and foot by foot,
with edited catalogs, odd answers and summers that begin in any month. The tests of typing and
layout run in Chromium.

## The rules

### The season

- Weddings are planned in booking order, which is the order that she added them, whatever their
  dates. Each gets the ground and the plants that the earlier ones and their substitutes have left.
- Her signature, frosts, swing, losses, beds, cooler and tunnel are the farm's, and so are whether
  she has a perennial, its age and its count. Those count for every wedding that's asked them, so
  they can change all the plans. Every other answer is one wedding's own.
- A wedding takes nothing until it has both its dates. From then on it takes ground and plants for
  its first guesses, and later weddings' chapters say that they may change.
- The chapters, Three seasons and the letter are the open wedding's. The calendar, the seed order
  and the bed lengths cover the season, but stop before the first wedding that has unanswered
  questions. The letter and Three seasons wait for that wedding, and for any booked after it. The
  maps beside the farm's chapters have every wedding's stretches.
- A wedding with no name goes by its turn, as "Couple 2", and those that share a name are numbered.
- Before she removes a wedding, she's told each other couple and flower with a sowing or planting
  out before today that would be added, dropped, or changed in day, quantity or stretch. That
  includes an unfinished wedding's first guesses. Start over erases all her weddings.

### Growing

- A year that's early or late moves every bloom and both frosts, by whole days up to her swing.
  Sowing dates don't move.
- An annual's bloom is counted from its sowing, and a perennial's from the last frost. Hardiness and
  a tunnel each hold off both frosts.
- Sowings are timed to put the cutting days in the middle of the bloom. But none is made before she
  can start, or goes out before it's safe in a late spring.
- Nothing is cut until the day after it's planted out. A tunnel brings an opening no further forward
  than that, and any days of bloom that an early year would put before it are lost.
- Pinching puts a bloom back 14 days, and adds half to its stems. Picking less often gives fewer
  stems over fewer days. A perennial comes into its full yield over three years, rounded down to
  whole stems for each hundred plants, and a new one gives nothing unless it has 60 days to settle.
- A planting's stems are spread evenly over its days in bloom. A wedding gets those that are cut on
  the two days before it, or on more days with a cooler.
- A flower's sowings are of equal size, and are large enough for the leanest year if the beds allow.

### The beds

- Flowers take their ground in the order of the couple's list, and substitutes come last. Perennials
  that she has are in ground of their own.
- A sowing keeps its ground from its planting out until its bloom is over in a late year, unless
  it's pulled. A new perennial keeps it for good, so the maps give it no closing date.
- A sowing first goes in past the last crop that's in its way, in every bed that's open to it. Beds
  that come free latest are filled first, and the rest in her order. Whatever is left takes the runs
  that are empty for its whole stay, in the same order of beds, from each bed's head. Each run that
  it uses is a stretch of its own.
- A flower's sowings take their ground one after another, so one can be in a later one's way. If a
  longer length fits though a shorter one doesn't, they're given the longer.
- A tuber, corm or plant that goes straight into a bed takes its place whether or not it comes up.
  Where ground runs short, the catalog's percentage of those that fit, rounded down, count as
  plants, and she orders enough for those. Seed sown in place is thinned, and what's started indoors
  goes out alive, so both take ground only for their plants.
- No place is split between two stretches. A bed that's narrower than a flower's spacing still has
  one row. Lengths are in feet and inches.
- A bed with no name goes by its number in her list. If two beds share a name, counting the tunnel,
  the almanac puts its number after every bed's.

### Sharing plants

- Before it sows a repeat bloomer or a perennial, a wedding cuts from the earlier weddings'
  plantings of it, starting with the first booked. Perennials that she has are open to every
  wedding. Single-cut annuals are never shared.
- A planting blooms and yields as it was grown, and each wedding has its own cutting days. A new
  perennial comes up again for a wedding in a later summer, and gives nothing in an earlier one.
- A wedding's free plants are the planting's, less those held by every earlier wedding whose cutting
  days overlap its own. They give what they yield in their leanest year, up to what's missing, and
  only the rest is sown.

### Pulling a crop

- The chapter of each annual, requested or substitute, has a switch, **Pull them after the
  wedding**. It starts off, is saved for that wedding and flower, and is never an unanswered
  question or a remedy.
- With it on, that wedding's own sowings of the flower are pulled on the day after the wedding.
  That's each stretch's "Clear by", and another crop may go in that same day. A stretch that's clear
  sooner keeps its date, and so does a sowing that only goes out after the wedding day.
- The calendar has one Pull chore for the flower, first in its day, which names the stretches whose
  "Clear by" is that day. If there are none, there's no chore. The letter says nothing of pulling,
  and the wedding's own bands still show the whole bloom.
- A wedding that shares the planting cuts what it can on the days before the pull, and sows the
  rest. That bloom is drawn up to the pull, and the day is given. If all that it cuts from is pulled
  before its last cutting day, its Cut chore ends sooner.

### Shortfalls and substitutes

- A flower has a gap if any year from early to late has none of it in bloom on the cutting days. Its
  own planting is then promised no stems, and takes no seed or bed.
- A gap is blamed on a late start only if the sowings can't be made as early as the wedding calls
  for.
- If a flower falls short, and a year between gives fewer stems than all three seasons, its chapter
  and Three seasons name the leanest year and what it gives. Of several as lean, it's the earliest.
  A crop with too little room for one sure stem is judged by the plants that would have fitted.
- If plants that another wedding holds would have helped, leaving the stems out of the cooler is
  tried as a remedy.
- A request can have one substitute, which can't be a flower that's already in the wedding. The
  table in flowers.stet says which colors are alike.
- A substitute is offered if it gives stems in any of the ways that are tried, which mix the cooler,
  the tunnel, pinching and some 15 patterns of sowing. Its figure is for the plainest of those,
  unpulled, whatever she once answered about it. A perennial that's in another wedding is offered by
  what she has said of it, with a figure, and any other "if you grow them".

### Days gone by

- Today is the browser's local date when the page opens. She may well have sown on time, so it never
  changes a promise, a sowing day, a seed quantity or a bed length.
- If a promised flower's first sowing or planting is before today, a caution above the letter, above
  the calendar and in its chapter names the flower and that day. That includes the plantings that it
  shares. Flowers are listed by that day, with ties in the letter's order.
- If the wedding day is before today, those cautions say that instead. The letter's page, the
  calendar and The wedding's chapter then say it whatever is promised.
- The chapters of perennials that she has, and of flowers promised nothing, get neither caution. Nor
  does the calendar while it stops before the open wedding. They're never printed, or copied with
  the letter.

### The page

- A page's address says which wedding is open, so two tabs can have different ones. If it names
  none, or one that has been removed, the first is open.
- The sample is a season apart, so nothing that she does there changes her own answers, but the two
  share one catalog. Its pages say so in their addresses, and any other address is her own season's.
  So a page keeps its season by Back, Forward, a reload or a link in a new tab.
- Until she changes it, the sample is a wedding this September, or from July on the next.
- A wedding that was saved before there were seasons opens as a season of one.
- While a date field holds something that it doesn't accept, its answer is the one from before she
  began typing, or none if there was none. Emptying "Free from" frees the bed all year.
- Every table shows its names, dates and figures whole, without scrolling sideways, in any window
  from 320 to 1,920 px and on paper. Names wrap, and under 1,020 px each row is a card.

## Its limits

- The plan doesn't know what she really planted. It's worked out afresh from her answers, so
  changing one can move a crop that's already in the ground, with no warning. The warning before a
  removal takes it that she kept to the calendar.
- The cooler never runs out of room. Heat, day length and overwintering aren't modeled.
- Perennials don't age between years. Those that she has are the one age that she gave, whatever a
  wedding's year, and a new one has its first year's yield in every later summer.
- A substitute that two flowers chose goes to the one higher on the list, and the other is shown as
  short.
- What a suggestion would cost counts only that wedding's flowers. It may also take ground or plants
  from a wedding that was booked later. Pulling a crop can lower a later wedding's promise too, and
  no figure says so.
- The layout isn't always the best possible. The plan doesn't move one sowing to make room for
  another, reorder the flowers or suggest two changes at once.
- The plan doesn't try both summers around a midwinter wedding. So it may say that the flowers can't
  be started soon enough, when they could be in the summer before.
- Two or four sowings that are far apart can miss a wedding that one or three would fill, since the
  cutting days then fall between the middle two.
- The season's calendar warns only of the open wedding's missed days.
- Bed lengths gives no years, and the seed order has one line for a flower, even if its sowings are
  in different years.
- Enter in the couple's wishes adds the first flower that matches by name or color, so "Lavender"
  adds China aster.
- Chromium takes a lone "0" in an emptied "Free from" for an empty field, so a reload at that moment
  leaves the bed free all year.

## The code

site/src/book.stet has what's saved, pages.stet has the addresses, and site/src/views draws the
pages. The rules are in site/src/rules, with no vars or views, and are best read in this order.

| Files | What they have |
|-|-|
| questions, notebook, diary, farm | The questions, a wedding's answers, a season's answers, and the facts that they give |
| growing, harvest, beds | When a flower blooms, the stems that it gives, and who has each stretch |
| plantings, sharing, crops | What's sown for a wedding, the plants that it holds, and the two together for one flower |
| plans, season | The plan for one wedding, and for each in its turn |
| troubles, changes, remedies, offers | Why a crop falls short, and what she might do about it |
| weddings, chapters, chores, letter, plots, overdue, removal | What the pages are written from |

In the code, a *season* is a year's weddings, and a *pace* is early, ordinary or late. A *turn* is a
wedding's position in booking order, and a *place* is one plant's spot in a bed.

Each rules file has its types and code, with their claims. Its spec functions and proofs are in the
file of the same name in rules/proofs. A spec function or a slow model repeats the code on purpose,
so never merge the two.

The tests are beside the code. helpers.tests has the phrases that set up a wedding, generated.tests
draws random ones, and views/steps.tests opens them in the page. field.tests and the three trials
are the slow models. Check a change with `stet prove --thorough` and
`stet test --thorough --scripts`.

The page uses Stet's look, data_table, sortable, combobox, dialog, toasts, tooltips and icons. It
leaves out tabs and tree_view, since the contents are a flat list of links to pages with their own
addresses. The season isn't sortable, since booking order is fixed. MultiSelect's chips would repeat
the list of the couple's flowers. A flower's fields depend on its habit, which a form shows better
than data_table's grid.
