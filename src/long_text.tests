// The screens, with entered text that's as long as it may be.
import test_tabs { css }
import server/scenarios
import ./account { signed_in }
import ./applicant { Profile }
import ./department { enter }
import ./main { play }
import ./pledges { pledge, professor }

with scenarios, test_tabs

test "a long name or link hides nobody's years, and stays on a phone's screen" {
  play(() => {
    (admin, (ann, _)) = (signed_in("admin"), professor("ann", [900, 900, 900, 900, 900]))
    (name, link) = ("n".repeat(100), "https://example.org/{"k".repeat(180)}")
    first = enter(admin, Profile { name, research: link }, [90, 90, 90, 90, 90])
    second =
      enter(admin, Profile { name: "Kai", research: "Kelp dies.".repeat(20) }, [90, 90, 90, 90, 90])
    pledge(ann, first, [90, 90, 90, 90, 50])
    pledge(ann, second, [90, 90, 90, 90, 50])

    tab = ann.open_tab("/")
    expect tab.count(css(".gauge")) == 10 and not tab.overflows_horizontally(css("html, .board"))
    expect tab.bounding_boxes(css(".gauge")).all(box => box.x + box.width <= 1280.0)

    tab.resize(390, 800)
    tab.visit("/applicants/{first}")
    expect tab.texts(css("hgroup > *")) == [name, link] and tab.count(css(".suggestion")) == 1
    expect not tab.overflows_horizontally(css("html, hgroup, hgroup > *, .suggestion"))
  })
}
