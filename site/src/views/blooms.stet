// A crop's three seasons, drawn as overlapping bands of bloom.
import ../rules/advice { lull_in }
import ../rules/crops { Crop }
import ../rules/days { Span }
import ../rules/harvest { Season }
import ../rules/letter { in_stems }
import ../rules/questions { Unit }
import ./timeline { Band, Timeline, Track, range_around }

pub view BloomFigure(crop: Crop) {
  bloom = crop.harvest.bloom
  range = range_around(bloom.cutting.until, all_bands(crop))

  <figure class="plate">
    <p class="verdict">
      "You can promise "
      <strong>{crop.promised().with_commas()}</strong>
      " of {in_stems(crop.wanted)}"
    </p>
    <Timeline range={range} wedding={bloom.cutting.until} cutting={bloom.cutting}>
      <Seasons crop={crop} range={range}/>
    </Timeline>
    <figcaption>
      "Each band is one planting in bloom. The figures count what’s cut on the shaded days, "
      "{bloom.cutting.in_words()}, less your losses."
      if bloom.openings.any(opening => opening + bloom.days > bloom.frost) {
        " Hatching is lost to frost."
      }
    </figcaption>
  </figure>
}

pub fn all_bands(crop: Crop) -> List<Span> {
  bloom = crop.harvest.bloom
  Season.all.flat_map(
    season => bloom.openings.map(opening => bloom.full_band(opening, season.shift(bloom.swing)))
  )
}

pub view Seasons(crop: Crop, range: Span) {
  bloom = crop.harvest.bloom

  for season in Season.all {
    <Track
      label={season.label}
      note={outcome(crop, season)}
      is_gap={bloom.days_cut_in(season) == 0}
    >
      for sowing, opening in bloom.openings key sowing {
        alive = bloom.band(opening, season.shift(bloom.swing))
        full = bloom.full_band(opening, season.shift(bloom.swing))
        if alive.length() > 0 {
          <Band
            class="bloom"
            range={range}
            span={alive}
            style.color={crop.flower.color.paint}
            role="img"
            aria-label={alive.in_words()}
            tabindex="0"
            data-tip={alive.in_words()}
          />
        }
        if alive != full {
          <Band
            class="frosted"
            range={range}
            span={Span { from: max(full.from, alive.until), until: full.until }}
          />
        }
      }
    </Track>
  }
}

// Names the year that holds a promise down, where the three seasons don't show it.
pub view Lull(crop: Crop) {
  shift = lull_in(crop) else return
  stems = crop.harvest.stems_at(shift)

  <p class="caution lull">
    "There’s a lull between your sowings. A season that ran {Unit.days.counting(shift.abs())} "
    if shift < 0 { "early" } else { "late" }
    " would give {if stems == 0 { "nothing" } else { in_stems(stems) }}, so it’s safer to sow closer together."
  </p>
}

fn outcome(crop: Crop, season: Season) -> Text {
  if crop.harvest.bloom.days_cut_in(season) == 0 { return "a gap" }
  if crop.harvest.plants == 0 { "in time" } else { in_stems(crop.harvest.stems_in(season)) }
}
