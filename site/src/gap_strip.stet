// A small gauge for each of an applicant's years, with what it lacks.
import ../../share/cover { Cover }
import ../../share/money { dollars, short_dollars }
import ../../share/years { year_name }
import ./amounts { percent }

pub view GapStrip(covers: [Cover]) {
  <div class="gap-strip">
    for cover in covers {
      <div class="gauge" class.short={cover.gap() > 0} role="img" aria-label={describe(cover)}>
        <small>"{cover.year}"</small>
        <span class="track">
          <span style.width="{percent(min(cover.pledged, cover.cost), cover.cost)}%"></span>
        </span>
        <span class="lack">
          if cover.gap() > 0 { "{short_dollars(cover.gap())}" } else { "✓" }
        </span>
      </div>
    }
  </div>
}

fn describe(cover: Cover) -> Text {
  state = if cover.gap() > 0 { "{dollars(cover.gap())} short" } else { "covered" }
  "{year_name(cover.year)} is {state}"
}
