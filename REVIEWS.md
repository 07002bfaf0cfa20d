# Reviews

## 2027-01-08, of 710a206

Two small bugs, both in the page. None was found in the plan's figures.

Unless a case says otherwise: the original catalog; all dates in 2027; sowing from February 1; frosts
on May 5 and October 10; a swing of 7; losses of 20; one 200-foot bed, 36 inches wide; no cooler or
tunnel. Repeat bloomers are unpinched and picked twice a week. Weddings are booked in the order given.

### Bugs

**1. A date that doesn't exist, typed over a saved one, saves a date that she never gave.**
- Input: one 100-foot bed, free from July 15. Ann, on September 4, wants Zinnia, 80 stems. In
  Chromium, open Free beds, click the month of "Free from", and type `06312027` key by key, meaning
  the end of June. Leave by "Next: Cooler and tunnel", or by the contents.
- Right answer: the bed stays free from July 15 until she gives a real date, as it does after a slip
  in a bed's length. No crop may go in while the bed still holds another.
- It did: saved **June 3**, which outlasts a reload. The zinnias go in on June 18, before either date
  that she gave, and the letter promises 80 stems with no caution. The field has a red border and its
  own Next refuses, but the map beside it already says June 3, and leaving asks nothing.
- The wedding day does the same. Typing `09312027` over September 18 gives a letter "For Friday,
  September 3, 2027".

**2. Bed lengths shows different beds by one name.**
- Input: three 30-foot beds, "Lower field, row 1" to "Lower field, row 3". Ann, on September 18, wants
  Zinnia, 80 stems. Bea, on September 25, wants Sunflower, 15 stems, in 3 sowings 7 days apart. Open
  Bed lengths in a window 1,024 px wide.
- Right answer: each row says which bed it's in. README.md says that no two beds are shown by one name.
- It did: cut every row's bed to "Lower fiel…", with no tooltip. So 0–30, 0–23 and 0–1 ft, in three
  beds, read as three plantings in the same ground. At 1,280 px it happens to longer names, such as
  "Lower field by the creek, row 1". The printed page has them whole.

### For the owner to decide

Each of these was seen. README.md names the first four as limits or choices.

1. **Pulling can lower a later couple's promise, and no figure says so.** A 60-foot bed. Ann, on
   September 18, wants 80 zinnias, and Bea, on September 25, wants 60. Turning on Ann's switch takes
   Bea from 60 to 10. The hint only says that others can't cut from them, and Bea's chapter blames
   the beds, with no word of the pull. Should the switch say what it costs, and whom?
2. **So can a remedy.** A 60-foot bed, and both weddings on September 18. Ann wants 40 sunflowers from
   one sowing, and Bea wants 80 zinnias. "Make 2 sowings, 10 days apart" shows no cost, and takes Bea
   from 80 to 27. The last ticket keeps this limit, but Bea may already have her letter.
3. **Pulled ground goes unused if any crop stands further along the bed.** A 30-foot bed. Ann, on July
   10, pulls her 60 cornflowers from 0–21 ft. Cat, on September 4, has 13 zinnias at 21–30 ft. Bea, on
   September 25, wants 15 sunflowers in 3 sowings 7 days apart, from July 14. She's promised none,
   since "too little bed is free", though 21 feet are empty from July 11. That's the complaint that
   the switch was made for.
4. **A perennial has one age for every year.** She has 100 hydrangeas, 2 years old in 2027. Ann, on
   September 18, and Bea, on September 16, 2028, each want 60, and each is promised 20. Giving their
   age in 2028, which is 3, raises Ann to 40 as well, twice what her summer gives.
5. **Bed lengths gives no years.** Ann, on September 18, and Bea, on September 16, 2028, each want 80
   zinnias. Both rows read 0–53 ft, from July 2 and June 30 until October 17, as if they clashed.

### Also tried, with nothing found

All of it was in Chromium, on the built page.
- 390 generated seasons of 2 to 5 weddings, with pulls, shares, substitutes, tunnels, coolers, southern
  summers and catalogs at their limits. A separate count, made from the calendar's own words, filled
  every letter in every year from early to late with no stem used twice. No stretches clashed. The
  Clear by days, Pull chores and seed orders agreed, and 205 remedies each gave what they said.
- Large farms, up to 25 weddings on 60 beds, and orders of 10,000 stems. No page took much over a
  second. A table of 240 stretches prints whole.
- Double clicks, a wedding removed in one tab while she types in another, full storage, a saved season
  cut short, a catalog entry that contradicts itself, and long names with markup and emoji.

### What's called proved

Two slips, planted in a copy, left all 227 claims proved. README.md now calls both things only tested.
- A pulled annual was given no Clear by day, so that it kept its ground for good.
- Answering one question erased the rest of that wedding's answers in the saved season.
