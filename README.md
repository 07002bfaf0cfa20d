# Flowers for a Fixed Date

An interview that tells a flower grower how many stems she can promise for a wedding, and when to
sow them. It asks about her dates, frosts and beds, and then opens a chapter for each flower. Each
one is played through an early, an ordinary and a late season, and every year between. Where there's
a gap, it offers another sowing or a flower of a like color. It ends in an almanac: a sowing
calendar, a seed order, bed lengths and a letter to the couple. A season can have several weddings,
which share the farm's beds and plants, and a crop can be pulled after its wedding to free its
ground.

    stet run        # serves it at http://127.0.0.1:8080
    stet release    # writes site/dist, which any file host can serve

Choose **Begin the interview**, or **See a sample wedding** and try closing the gap in its
sunflowers. Add more weddings on **The season**. The sample is a season apart from your own, but
they share one catalog.
Everything is saved in the browser, and nothing is sent anywhere. **The catalog's growing times are
made up,** so edit them before you send a real letter.

The page is written in Stet, whose pages are experimental. It has been tried only in Chromium.

## Its limits

- The plan doesn't know what she really planted. It's worked out afresh from her answers, so
  removing a wedding or changing an answer can move a crop that's already in the ground. Only a
  removal warns of that, and it takes it that she kept to the calendar.
- The cooler never runs out of room. Heat, day length and overwintering aren't modeled.
- Perennials don't age between years. Those that she has are the one age that she gave, whatever a
  wedding's year, and a new one has its first year's yield in every later summer.
- A substitute that two flowers chose goes to the one higher on the list, and the other is shown as
  short.
- What a suggestion would cost counts only that wedding's flowers. It may also take ground or plants
  from a wedding that was booked later. Pulling a crop can lower a later wedding's promise too, and
  no figure says so.
- The plan doesn't move one sowing to make room for another, reorder the flowers, suggest two
  changes at once, or try both summers around a midwinter wedding. So it may say that such a
  wedding's flowers can't be started soon enough, when they could be in the summer before.
- Sowings are centered on the cutting days, so 2 or 4 that are far apart can miss a wedding that 1
  or 3 would fill.
- The season's calendar warns only of the open wedding's missed days.
- Bed lengths gives no years, and the seed order has one line for a flower, even if its sowings are
  in different years.
- Enter in the couple's wishes adds the first flower that matches by name or color, so "Lavender"
  adds China aster.
- Chromium takes a lone "0" in an emptied "Free from" for an empty field, so a reload at that moment
  leaves the bed free all year.

## The rules that it keeps

The proofs are about the plan. For every rule below, these steps around it are only tested:
- saving each answer in the season, for the right wedding and without disturbing the others;
- turning her answers into dates, frosts, beds and each flower's way of growing, such as its pull
  switch, and giving every wedding the same farm, perennials and catalog;
- all that the page draws and words, including the figures in the calendar and the seed order.

The limits on her answers and on the catalog are checked at run time, as those are typed or read,
and the proofs rely on them.

**The letter promises only stems that are there, after losses, in every year from early to late.**
Those years run from the full swing early to the full swing late, by whole days.
- Proved: in each of those years, a flower's own plants and its shares of earlier plantings give
  what's listed, after losses. It's listed once, for its shares and all that its own plants are sure
  of, and never for more than was wanted.
- Proved: a planting has no sure stems if it has no plants, or if in any of those years it's killed
  or pulled before cutting, or all its sowings are in bud or over. No stem is counted from a plant
  that hasn't gone out.
- Proved: the plants are either perennials that she has, or sowings with ground booked for them. A
  wedding's chores have each of its own sowings that the letter counts on. None is made before she
  can start, or goes out before it's safe in a late spring.
- Proved: an annual's bloom follows from its sowing day, a perennial's from the last frost, and
  their yield from the catalog, as "How it reckons" says.
- Only tested: the letter's total, and that the calendar has the sowings that are shared and none
  that aren't counted on. A separate day-by-day count follows the calendars of generated weddings,
  with edited catalogs, summers that begin in any month, leap years and answers at their limits.

**No stem is promised to two couples.**
- Proved: each promise from a planting holds the fewest plants that give it in every year from early
  to late. On no day do the weddings hold more plants than the planting has, whether it was sown or
  is the perennials that she has.
- Proved: a share is of an earlier wedding's sowing, and never of a single-cut annual. It's cut on
  the later wedding's days, with that planting's yield and its bloom up to any pull. A perennial may
  bloom again in a later summer.
- Only tested: that a wedding takes all that's free, in booking order, and sows only the rest, and
  which weddings a chapter names as holding plants. A slow model shares out generated seasons again,
  and fills each couple's buckets day by day.

**A wedding's own answers never change one that was booked before it.** They can change a later
one. An answer about the farm, which includes her perennials, can change them all.
- Proved: adding a wedding, removing it or changing its own answers leaves the whole plan of each
  earlier one as it was. Any two weddings that are asked a question about the farm have one answer.
- Proved: turning one wedding's answers into a season of one keeps just those answers.
- Only tested: which questions are the farm's, and that what the old page saved is read, and gives
  the same figures.

**A crop gets the plants that it needs, or else all the room that the plan finds.** A sowing is
turned away only when the ground that's open to it, and empty for its whole stay, has too few
places.
- Proved: what she plants falls short only if more plants would give no more stems, or would need at
  least as much bed as a length that didn't fit. Waiting for a bed's "Free from" day would do no
  better.
- Proved: a sowing gets less than it asks for only if, once it has what it gets, no bed that's open
  to it has one more place that's empty for its whole stay.
- Only tested: which runs it takes and in what order, and that it wastes none of their places. A
  slow model counts those foot by foot.
- Only tested: that a longer length wouldn't fit either, that a length is refused only when one of
  its sowings is turned away, that no more plants are sown than are needed, the choice of sowing
  days, and that the plan keeps each crop as it was sized. A slow model sizes each crop of generated
  weddings and seasons again, by trying every length.

**No stretch of bed holds two crops at once.**
- Proved: no foot of a bed is booked for two sowings on the same day, of one wedding or of two. No
  booking runs off its bed's end, starts before the bed is free, or is in the tunnel without being
  meant for it.
- Proved: a sowing keeps its ground from its planting out until its bloom is over in a late season,
  or until it's pulled. A perennial keeps it for good. So in no year from early to late do two
  sowings stand in the same stretch on the same day.
- Only tested: that ground is kept no longer than that, and that no two beds are shown by one
  name.

**A pulled crop frees its ground, and nothing is cut from it afterward.**
- Proved: with its switch on, a sowing that's out by the wedding day never has a "Clear by" later
  than the next day. It has an earlier one only if its bloom is over. No other sowing's ground is
  given up early.
- Proved: in no year from early to late is a stem counted from a sowing on or after its "Clear by",
  for its own wedding or for one that shares it.
- Proved: a flower has a Pull chore just when its switch is on and one of its stretches has the day
  after the wedding as its "Clear by". The chore is on that day.
- Only tested: that the ground is freed at all, since no proof says that an annual has a "Clear by".
  Also that there's just one Pull chore, which stretches it names, its place in the season's
  calendar, and that the switch is never a remedy or an unanswered question. The slow models pull
  about a third of the annuals in their generated seasons.

**Whatever goes into a bed fits there, and the letter counts on nothing else.** A bed that's
narrower than a flower's spacing still counts as one row.
- Proved: each sowing's stretches have a place for each of its plants, with none split between two
  stretches.
- Proved: tubers, corms and plants that go straight in have a place for all that's ordered. Their
  plants are the catalog's percentage of the order, rounded down.

**The reason given for a gap agrees with the bands** of the wedding's own plants.
- Proved: every shortfall gets a reason. Want of room, of plants or of age is blamed only if every
  year has something in bloom, and any other reason only if some year has a gap.
- Proved: a late start is blamed only if, in a late season, every sowing opens after the last
  cutting day. Frost is blamed only if, in an early season, all are over before the first. A lull is
  blamed only if the three seasons themselves have no gap, and then a year is always named.
- Proved: a year that's named for a lull lies between the three seasons. With any shares, it gives
  just what's promised, which is less than was wanted.
- Only tested: finding the three seasons' gaps, which reason is chosen where several would agree,
  when else a year is named, and that it's the earliest.

**Answers on an abandoned branch stop counting, and return intact.** These proofs are about one
wedding's answers. An answer about a perennial still counts for another wedding that has it.
- Proved: a valid answer counts just while its question is asked. Otherwise it has no effect on what
  else is asked or counted. A new answer replaces only the old one to that question.
- Proved: once she has given her dates, frosts and beds, the plan and the letter ignore every
  abandoned answer. That includes those about a flower with no crop, such as a substitute whose gap
  has closed, and the choice of a substitute for a flower that isn't short.
- Proved: if she changes an answer and changes it back, her answers, the plan and the letter are as
  they were. The plan and the letter return even if she answered a question on the other branch.
- Only tested: which answers open which questions, that the interview shows every question that the
  plan depends on, and that the offers of substitutes ignore abandoned answers.

**Today's date never changes a promise, a sowing day, a seed quantity or a bed length.**
- The plan is worked out from her answers and the catalog alone. That the almanac reads the same on
  different days is tested.
- Proved: the flowers to warn of are just the promised ones with a sowing before today, be it their
  own or one that they're cut from. Each has the first of those days, and the earliest comes first.
- Only tested: the order of ties, the caution that the wedding has passed, which pages show the
  cautions, and that they aren't printed or copied.

**Before a wedding is removed, she's told what that would change of her work so far.** The question
names each other couple and flower with a sowing or planting out, before today, that would be added,
dropped, or changed in day, quantity or stretch. That includes an unfinished wedding's first
guesses.
- Proved: of a wedding's chores with the removal and without it, a flower is named just when one of
  its sowings or plantings before today is in one list and not in the other.
- Only tested: that those are the right two lists, for each later wedding, and that a chore's words
  change just when its quantity or its stretches do.

**Nothing that she does on a page of the sample changes her own season's answers.** The sample's
pages say so in their addresses, and any other address is her own season's. So a page keeps its
season by Back, Forward, a reload or a link in a new tab.
- Only tested: all of this, by random walks through both seasons.

**A mistyped date is never saved as another.** While a date field holds something that it doesn't
accept, its answer is the one from before she began typing, or none if there was none. Emptying
"Free from" altogether frees the bed all year.
- Only tested: all of this, by typing runs of keys into each date field in Chromium.

**Every table shows its names, dates and figures whole,** without scrolling sideways, in any window
from 320 to 1,920 px, and on paper. Names wrap, and in a window under 1,020 px each row is a card.
- Only tested: all of this, in Chromium, with long names at eleven widths.

**Planning never stops the page.**
- Proved: for any answers and any catalog, working out every wedding's plan ends without a crash,
  unless memory runs out.
- Only tested: that the chapters, the suggestions, the calendar and the letter can then be made from
  it. Every page is opened for generated weddings, and for one generated season.

**The rest.**
- Proved: a substitute is asked only for the stems that are missing, and is of a like color by the
  table in flowers.stet. Start over, Restore and removing a wedding run only after a yes.
- Only tested: which pages wait for an unfinished wedding, the calendar's other chores, the
  suggestions, and that a substitute that she chooses gets a crop.

## A season of weddings

- **The season** lists her weddings in booking order, which is the order that she added them. The
  chapters, Three seasons and the letter are the open wedding's. Start over erases them all.
- Her signature, frosts, swing, losses, beds, cooler and tunnel are the farm's, and so are whether
  she has a perennial, its age and its count. Every other answer is one wedding's own. A wedding
  that was saved before there were seasons opens as a season of one.
- Weddings are planned in booking order, whatever their dates, each with its substitutes before the
  next. A later one gets the ground that's left, and never changes an earlier one's plan.
- Before it sows a repeat bloomer or a perennial, a wedding cuts from earlier weddings' plantings of
  it, in booking order. Perennials that she has are one planting, open to all. Single-cut annuals
  are never shared.
- A planting blooms and yields as it was grown, and each wedding has its own cutting days. Each
  promise holds the fewest plants that are sure to give it. A wedding's free plants are the
  planting's, less every earlier hold whose cutting days overlap its own. They give what they yield
  in their leanest year, up to what's missing, and only the rest is sown.
- No stem is promised to two couples, and no stretch holds two crops at once, in any year from early
  to late.
- The calendar, the seed order and the bed lengths cover the season, but stop before the first
  wedding with unanswered questions. Its letter and Three seasons wait, as do those booked later. A
  wedding with no date takes nothing.

The ticket for seasons left these open, so they're this page's own choices:
- A wedding also takes nothing until it has a day that sowing can start. Once it has both dates, it
  takes ground and plants for its first guesses, and later weddings' chapters say that they may
  change.
- A new perennial comes up again for a wedding in a later summer, and gives nothing to an earlier
  one.
- A wedding with no name goes by its place, as "Couple 2". Those that share a name are numbered.
- The page's address says which wedding is open, so two tabs can have different ones. If it names
  none, or one that has been removed, the first is open.
- The maps beside the farm's chapters have every wedding's stretches, even an unfinished one's.
- A perennial that's in another wedding is offered by what she has said of it, with a figure. Any
  other is offered "if you grow them".
- If held plants would have helped, leaving the stems out of the cooler is tried as a remedy.

## Pulling a crop

- The chapter of each single-cut annual and repeat bloomer, requested or substitute, has a switch,
  **Pull them after the wedding**. It's that wedding's own, for that flower, and it's saved. It
  starts off, is never an unanswered question, and is never suggested as a remedy.
- With it on, that wedding's sowings of the flower are pulled on the day after the wedding. That's
  each stretch's "Clear by", and another crop may go in that same day. A stretch that's clear sooner
  keeps its date, and so does a sowing that only goes out after the wedding day.
- The calendar has one Pull chore for the flower, which names the stretches whose "Clear by" is that
  day. If there are none, there's no chore. The letter says nothing of pulling.

The ticket for pulling left these open, so they're this page's own choices:
- A pulled planting gives a later-booked wedding nothing from the day that it's pulled, in any year.
  That wedding cuts what it can on the days before, and sows the rest, so it may be promised less
  than it was. If it still has a share, that bloom is drawn up to the pull, and the day is given.
  If all that it cuts from is pulled before its last cutting day, its Cut chore ends sooner.
- A wedding's own bands still show the whole bloom, since all its cutting comes before the pull.
- A wedding's switch never pulls another wedding's planting that it cuts from.
- Pulling comes first among a day's chores, since another may need the ground.
- A substitute is offered as if its switch were off.

## Days gone by

She may well have sown on time, so a day that has passed brings a caution and changes no figure.

- If a promised flower's first sowing or planting is before today, a caution above the letter, above
  the calendar and in its chapter names the flower and that day. They're listed by that day, with
  ties in the letter's order.
- The cautions are the open wedding's, and include the plantings that it cuts from. The calendar has
  none while it stops before that wedding.
- Today is the browser's local date when the page opens. A sowing due today hasn't passed.
- If the wedding day is before today, those cautions say that instead. The letter's page, the
  calendar and The wedding's chapter then say it whatever is promised.
- The chapters of perennials that she has, and of flowers promised nothing, get neither caution.
- These cautions are never printed, or copied with the letter.
- Until she changes it, the sample is a wedding this September, or from July on the next.

## How it reckons

The brief leaves these open, so they're this page's own choices.

- An early or a late season moves every bloom and both frosts by the number of days that she gives.
  Sowing dates don't move.
- Pinching puts a bloom back 14 days, and adds half to its stems. Picking less often gives fewer
  stems over fewer days. A perennial comes into its full yield over three years, rounded down to
  whole stems for each hundred plants, and a new one gives nothing unless it has 60 days to settle.
  Hardiness and a tunnel each hold off both frosts.
- Nothing is cut until the day after it's planted out. A tunnel brings an opening no further forward
  than that, and the days of bloom that an early season would put before it are lost.
- A planting's stems are spread evenly over its days in bloom. The wedding gets those that are cut
  on the two days before it, or on more days with a cooler.
- Sowings are timed to put those days in the middle of the bloom, but nothing goes out before it's
  safe in a late spring. They're of equal size, and large enough for the leanest year from early
  to late, if the beds allow.
- If a flower falls short, and a year between gives fewer stems than all three seasons, its chapter
  and Three seasons name the leanest year and what it gives. Of several as lean, it's the earliest.
  A crop with too little room for one sure stem is judged by the plants that would have fitted.
- A tuber, corm or plant that goes straight into a bed takes its place there, whether or not it
  comes up. Where ground runs short, the catalog's percentage of those that fit, rounded down, count
  as plants, and she orders enough for those.
- Seed sown in place is thinned, and what's started indoors goes out as living plants. Both take
  ground only for their plants, and each of those has a whole place in one stretch.
- A flower has a gap if any year from early to late has none of it in bloom on the cutting days.
  It's promised no stems, and takes no seed or bed.
- A gap is blamed on a late start only if the sowings can't be made as early as the wedding calls
  for, and the first opens after the last cutting day in a late season.
- Flowers take their beds in the order of the couple's list, and substitutes come last. That isn't
  always the best possible layout. Established perennials have ground of their own. A new one keeps
  its stretch for good, so the maps give the day that it goes in and no closing date.
- A sowing first goes in past the last crop that's in its way, in every bed that's open to it. Beds
  that come free latest are filled first, and the rest in her order. Whatever doesn't fit there
  takes the runs that are empty for its whole stay, in the same order of beds, from each bed's head.
  Each run that it uses is a stretch of its own.
- A flower's sowings take their ground in turn, so one can be in a later one's way. Now and then a
  longer length fits though a shorter one doesn't, and then they're given the longer.
- A bed with no name goes by its place in her list. If two beds share a name, counting the tunnel,
  the almanac puts its number after every bed's.
- A request can have one substitute, which can't be a flower that's already in the wedding.
- A substitute is offered if it gives stems in any of the ways that are tried, which mix the cooler,
  the tunnel, pinching and some 15 patterns of sowing. Its figure is for the plainest of those. Any
  answers that she once gave about it don't count until she takes it again.
- Lengths are in feet and inches.

## The code

site/src/rules has the rules, with no vars or views. Start at notebook.stet, harvest.stet and
beds.stet, which crops.stet and plans.stet put together for one wedding. diary.stet has a season's
answers, season.stet plans its weddings in turn, and sharing.stet shares their plants. branches.stet
has the claims about abandoned answers, proofs/ beside it has lemmas, and field.tests is the
day-by-day model. site/src/book.stet has what's saved, and site/src/views draws it. Check it with
`stet prove --thorough` and `stet test --thorough --scripts`.

It uses Stet's look, data_table, sortable, combobox, dialog, toasts, tooltips and icons. These parts
were left:
- tabs and tree_view, since the contents are a flat list of links to pages with their own addresses;
- sortable on The season, since booking order is the order that she added them;
- MultiSelect, whose chips would repeat the sortable list of the couple's flowers;
- data_table's grid, since a flower's fields depend on its habit, which a form shows better.
