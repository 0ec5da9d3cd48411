// A bar for each of a studentship's years, with a piece for each pledge and a hole for the gap.
import icons { Icon }
import ../../share/backer { Backer }
import ../../share/cover { Cover }
import ../../share/money { dollars }
import ../../share/years { year_name }
import ../../src/studentship { Studentship }
import ./amounts { percent }

// The look has six hues, so a seventh backer shares the first one's.
pub fn hue_of(position: Int) -> Int { position % 6 + 1 }

pub view YearBars(studentship: Studentship) {
  // All of the bars have one scale, so that a dearer year is longer.
  live scale = studentship.covers.map(cover => max(cover.cost, cover.pledged)).max() else 0

  <ol class="year-bars">
    for i, cover in studentship.covers {
      <li>
        <div class="year">
          <b>{year_name(cover.year)}</b>
          <small class="cost">"costs {dollars(cover.cost)}"</small>
        </div>
        <Bar cover={cover} backers={studentship.backers} position={i} scale={@scale}/>
        <Outcome cover={cover}/>
      </li>
    }
  </ol>
}

// The table of pledges has the same figures, so a screen reader can skip this.
view Bar(cover: Cover, backers: [Backer], position: Int, scale: Int) {
  <div class="bar" aria-hidden="true">
    for i, backer in backers {
      amount = backer.amounts.get(position) else continue
      if amount == 0 { continue }
      <span
        class="piece backer-{hue_of(i)}"
        style.width="{percent(amount, scale)}%"
        data-tip="{backer.name}: {dollars(amount)}"
      >
        <span>{backer.name}</span>
      </span>
    }
    if cover.gap() > 0 {
      <span class="hole" style.width="{percent(cover.gap(), scale)}%"></span>
    }
    if cover.surplus() > 0 {
      <span
        class="overflow"
        style.left="{percent(cover.cost, scale)}%"
        style.width="{percent(cover.surplus(), scale)}%"
      ></span>
    }
  </div>
}

view Outcome(cover: Cover) {
  <div class="outcome">
    if cover.gap() > 0 {
      <b class="warning">"{dollars(cover.gap())} short"</b>
    } else {
      <b class="success"><Icon name={icons.check}/>"Covered"</b>
      if cover.surplus() > 0 { <small>"{dollars(cover.surplus())} surplus"</small> }
    }
  </div>
}
