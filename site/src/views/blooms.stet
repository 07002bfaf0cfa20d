// A crop's three paces, drawn as overlapping bands of bloom.
import ../book
import ../rules/crops { Crop }
import ../rules/days { Span, short }
import ../rules/flowers { Flower }
import ../rules/harvest { Bloom, Harvest, Pace }
import ../rules/phrases { Unit, in_stems }
import ../rules/sharing { Hold }
import ../rules/troubles { lull_in }
import ./timeline { Band, Timeline, Track, range_around }

pub view BloomFigure(crop: Crop) {
  bloom = crop.bloom()
  range = range_around(crop.wedding, all_bands(crop))

  <figure class="plate">
    <p class="verdict">
      "You can promise "
      <strong>{crop.promised().with_commas()}</strong>
      " of {in_stems(crop.wanted)}"
    </p>
    <Timeline range={range} wedding={crop.wedding} cutting={bloom.cutting}>
      <Sources crop={crop} range={range}/>
    </Timeline>
    <figcaption>
      "Each band is one planting in bloom. The figures count what’s cut on the shaded days, "
      "{bloom.cutting.in_words()}, less your losses."
      if blooms_of(crop).any(it => meets_frost(it)) { " Hatching is lost to frost." }
    </figcaption>
  </figure>
}

// Frost comes soonest in an early year, so that's where it may come before a pull.
fn meets_frost(bloom: Bloom) -> Bool {
  bloom.openings.any(it => bloom.band(it, -bloom.swing) != bloom.full_band(it, -bloom.swing))
}

fn blooms_of(crop: Crop) -> List<Bloom> {
  var blooms = crop.shares.map(share => share.hold.free.bloom)
  if crop.needs_its_own() { blooms.push(crop.bloom()) }
  blooms
}

pub fn all_bands(crop: Crop) -> List<Span> {
  blooms_of(crop).flat_map(
    bloom => Pace.all.flat_map(
      pace => bloom.openings.map(opening => bloom.full_band(opening, pace.shift(bloom.swing)))
    )
  )
}

// The three paces of each source that a crop is cut from.
pub view Sources(crop: Crop, range: Span) {
  for share in crop.shares key share.hold.source {
    :sown_for(turn) = share.hold.source else continue
    planter = book.couple_at(turn) else continue
    <p class="source">
      "{in_stems(share.hold.stems)} from {planter}’s planting, {holding(share.hold)}"
      if share.hold.free.bloom.pulled is some(day) { ". It’s pulled on {short(day)}." }
    </p>
    <Paces flower={crop.flower} harvest={share.hold.free} range={range}/>
  }
  if crop.needs_its_own() {
    stems = in_stems(crop.own.stems)
    if crop.own.source == :her_perennials and book.weddings.size > 1 {
      <p class="source">"{stems} from the plants that you have, {holding(crop.own)}"</p>
    } else if not crop.shares.is_empty() {
      <p class="source">"{stems} from this wedding’s own planting"</p>
    }
    <Paces flower={crop.flower} harvest={crop.own.free} range={range}/>
  }
}

fn holding(hold: Hold) -> Text {
  "holding {hold.held.with_commas()} of {hold.free.plants.with_noun("free plant")}"
}

view Paces(flower: Flower, harvest: Harvest, range: Span) {
  bloom = harvest.bloom

  for pace in Pace.all {
    <Track label={pace.label} note={outcome(harvest, pace)} is_gap={bloom.days_cut_in(pace) == 0}>
      for sowing, opening in bloom.openings key sowing {
        alive = bloom.band(opening, pace.shift(bloom.swing))
        full = bloom.full_band(opening, pace.shift(bloom.swing))
        if alive.length() > 0 {
          <Band
            class="bloom"
            range={range}
            span={alive}
            style.color={flower.color.paint}
            role="img"
            aria-label={alive.in_words()}
            tabindex="0"
            data-tip={alive.in_words()}
          />
        }
        if alive != full {
          <Band
            class="frosted"
            range={range}
            span={Span { from: max(full.from, alive.until), until: full.until }}
          />
        }
      }
    </Track>
  }
}

// Names the year that holds a promise down, where the three paces don't show it.
pub view Lull(crop: Crop) {
  shift = lull_in(crop) else return
  stems = crop.own.free.stems_at(shift)

  <p class="caution lull">
    "There’s a lull between your sowings. A season that ran {Unit.days.counting(shift.abs())} "
    if shift < 0 { "early" } else { "late" }
    " would give {if stems == 0 { "nothing" } else { in_stems(stems) }}, so it’s safer to sow closer together."
  </p>
}

fn outcome(harvest: Harvest, pace: Pace) -> Text {
  if harvest.bloom.days_cut_in(pace) == 0 { return "a gap" }
  if harvest.plants == 0 { "in time" } else { in_stems(harvest.stems_in(pace)) }
}
