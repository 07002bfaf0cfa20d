# Reviews

## 2027-01-08, of 710a206

Two small bugs, both in the page. None was found in the plan's figures.

Unless a case says otherwise: the original catalog; all dates in 2027; sowing from February 1; frosts
on May 5 and October 10; a swing of 7; losses of 20; one 200-foot bed, 36 inches wide; no cooler or
tunnel. Repeat bloomers are unpinched and picked twice a week. Weddings are booked in the order given.

### Bugs

**1. A date that doesn't exist, typed over a saved one, saves a date that she never gave.**
- Input: one 100-foot bed, free from July 15. Ann, on September 4, wants Zinnia, 80 stems. In
  Chromium, open Free beds, click the month of "Free from", and type `06312027` key by key, meaning
  the end of June. Leave by "Next: Cooler and tunnel", or by the contents.
- Right answer: the bed stays free from July 15 until she gives a real date, as it does after a slip
  in a bed's length. No crop may go in while the bed still holds another.
- It did: saved **June 3**, which outlasts a reload. The zinnias go in on June 18, before either date
  that she gave, and the letter promises 80 stems with no caution. The field has a red border and its
  own Next refuses, but the map beside it already says June 3, and leaving asks nothing.
- The wedding day does the same. Typing `09312027` over September 18 gives a letter "For Friday,
  September 3, 2027".

**2. Bed lengths shows different beds by one name.**
- Input: three 30-foot beds, "Lower field, row 1" to "Lower field, row 3". Ann, on September 18, wants
  Zinnia, 80 stems. Bea, on September 25, wants Sunflower, 15 stems, in 3 sowings 7 days apart. Open
  Bed lengths in a window 1,024 px wide.
- Right answer: each row says which bed it's in. README.md says that no two beds are shown by one name.
- It did: cut every row's bed to "Lower fiel…", with no tooltip. So 0–30, 0–23 and 0–1 ft, in three
  beds, read as three plantings in the same ground. At 1,280 px it happens to longer names, such as
  "Lower field by the creek, row 1". The printed page has them whole.

### For the owner to decide

Each of these was seen. README.md names the first four as limits or choices.

1. **Pulling can lower a later couple's promise, and no figure says so.** A 60-foot bed. Ann, on
   September 18, wants 80 zinnias, and Bea, on September 25, wants 60. Turning on Ann's switch takes
   Bea from 60 to 10. The hint only says that others can't cut from them, and Bea's chapter blames
   the beds, with no word of the pull. Should the switch say what it costs, and whom?
2. **So can a remedy.** A 60-foot bed, and both weddings on September 18. Ann wants 40 sunflowers from
   one sowing, and Bea wants 80 zinnias. "Make 2 sowings, 10 days apart" shows no cost, and takes Bea
   from 80 to 27. The last ticket keeps this limit, but Bea may already have her letter.
3. **Pulled ground goes unused if any crop stands further along the bed.** A 30-foot bed. Ann, on July
   10, pulls her 60 cornflowers from 0–21 ft. Cat, on September 4, has 13 zinnias at 21–30 ft. Bea, on
   September 25, wants 15 sunflowers in 3 sowings 7 days apart, from July 14. She's promised none,
   since "too little bed is free", though 21 feet are empty from July 11. That's the complaint that
   the switch was made for.
4. **A perennial has one age for every year.** She has 100 hydrangeas, 2 years old in 2027. Ann, on
   September 18, and Bea, on September 16, 2028, each want 60, and each is promised 20. Giving their
   age in 2028, which is 3, raises Ann to 40 as well, twice what her summer gives.
5. **Bed lengths gives no years.** Ann, on September 18, and Bea, on September 16, 2028, each want 80
   zinnias. Both rows read 0–53 ft, from July 2 and June 30 until October 17, as if they clashed.

### Also tried, with nothing found

All of it was in Chromium, on the built page.
- 390 generated seasons of 2 to 5 weddings, with pulls, shares, substitutes, tunnels, coolers, southern
  summers and catalogs at their limits. A separate count, made from the calendar's own words, filled
  every letter in every year from early to late with no stem used twice. No stretches clashed. The
  Clear by days, Pull chores and seed orders agreed, and 205 remedies each gave what they said.
- Large farms, up to 25 weddings on 60 beds, and orders of 10,000 stems. No page took much over a
  second. A table of 240 stretches prints whole.
- Double clicks, a wedding removed in one tab while she types in another, full storage, a saved season
  cut short, a catalog entry that contradicts itself, and long names with markup and emoji.

### What's called proved

Two slips, planted in a copy, left all 227 claims proved. README.md now calls both things only tested.
- A pulled annual was given no Clear by day, so that it kept its ground for good.
- Answering one question erased the rest of that wedding's answers in the saved season.

## 2027-01-08, of 3369e92

A second look at the same code, where the review above didn't go. Two small bugs, both in the page,
and none in the plan's figures. The two above are still open. Cases have the same defaults as above.

### Bugs

**1. Going Back to a page of the sample opens her own wedding, and she overwrites it.**
- Input: Ann, on September 18, wants Zinnia, 200 stems. From the cover, choose "See a sample wedding"
  and then Zinnia, which says "Change whatever you like". Choose "Go to my own wedding", and press
  the browser's Back. Change "They would like" to 10.
- Right answer: Back returns to the sample's zinnias, and Ann keeps her 200. README.md says that the
  sample is a season apart from her own.
- It did: opened Ann's zinnias, and saved the 10 over her 200, with no undo. Her letter now promises
  10 stems. The sample's notice does go, and a wide window has "Ann" in the contents, but at 390 px
  nothing on the screen says whose wedding it is.
- Opening the sample's Zinnia link in a new tab also gives Ann's.

**2. The seed order shows different flowers by one name, even in a wide window.**
- Input: in the catalog, rename Zinnia to "Zinnia Benary’s Giant Salmon", and Scarlet zinnia to
  "Zinnia Benary’s Giant Scarlet". Ann, on September 18, wants 80 and 20 stems of them. Open Seed
  order at 1,280 px.
- Right answer: each line names the variety to buy. There's room, since the Sowings column beside it
  is mostly empty.
- It did: cut both to "Zinnia Benary’s Gi", one for 330 seeds and one for 83, with no ellipsis or
  tooltip. Only the drawings' colors tell them apart. They're still cut at 1,920 px, and Bed lengths
  cuts them too. The seed order has them whole on a phone and in print.
- This is like the bed names above, but in other columns. The season also loses its years at 1,024 px:
  "Saturday, September 18, 2…".

### For the owner to decide

Each of these was seen. README.md or the page allows for the first four.

1. **Removing a wedding that's over moves crops that are already in the ground.** It's July 12. Ann,
   on July 10, had 60 cornflowers. Bea, on September 18, wants 80 zinnias, which went into 21–74 ft
   on July 2. Cat, on September 25, wants 15 sunflowers in 3 sowings 7 days apart. Once Ann is
   removed, the zinnias are shown at 0–53 ft, and Cat's sunflowers go into 53–61 ft on July 14, where
   the zinnias really stand. The dialog says only that sowings "may change", and there's no undo.
   Should it say which past plantings would move?
2. **The season's calendar warns only of the open wedding's missed days.** It's May 1. Ann, on
   September 18, wants 80 zinnias, and Bea, on July 10, wants 60 cornflowers. With Ann open, the
   calendar lists Bea's April 14 sowing and has no caution. With Bea open, the same calendar has one.
3. **An even number of sowings can be timed to miss the wedding.** Ann, on September 18, wants China
   aster, 20 stems. With 1 sowing, or 3 that are 21 days apart, she's promised 20. With 2 or 4 she's
   promised none, since the middle of the run falls between two blooms. The same 2 sowings give all 20
   if she says that she can't start until May 23. The chapter does offer to sow them all at once.
4. **A midwinter wedding is refused for a reason that isn't so.** Frosts on March 15 and November 20,
   and a 100-foot tunnel that keeps frost off for 45 days and is 7 days ahead. Ann wants Calendula, 30
   stems, grown in it. For January 15, 2028, she's promised 30, sown on November 1. For January 22
   she's promised none, as "They can’t be started soon enough", though she can start a year ahead and
   the earliest frost in there is January 25.
5. **Typing "Lavender" and Enter in the couple's wishes adds China aster,** which is the first of that
   color. Each of the other 51 names adds its own flower. Should a whole name come before a color?
6. **One seed order covers two years.** Ann, on September 18, and Bea, on September 16, 2028, each
   want 30 Café dahlias. The order is one line of 180 tubers, half of which aren't planted until 2028.

### Also tried, with nothing found

All of it was in Chromium, on the built page.
- 489 offers of substitutes, in 153 generated seasons of 1 to 3 weddings. Each was taken, and the
  letter then had just the stems and the cost that it had said.
- One answer changed at a time in those seasons. Asking for more of a flower never gave fewer, and a
  pull never lowered its own wedding's total. More bed or an earlier start never cost the first
  flower a stem. Freeing a bed sooner can, by the timing in case 3.
- Back while typing in another wedding, two-digit years, half-typed dates, and numbers such as
  "1,000", "12,5" and "1e3".
- The catalog's paging and search, one flower edited in two tabs, a bad field hidden by a change of
  habit, and reordering the wishes around a removed flower before its Undo.
- Time zones on both sides of midnight, Thai and Persian locales, widths from 320 px, printing with a
  toast showing, and the page served over plain HTTP from a subfolder.
