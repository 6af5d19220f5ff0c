// Long text on a study's page, laid out by Chromium.
import test_tabs { css }
import server/scenarios
import ./main { play }
import ./rows/study { Details }
import ./testing/cast { Cast }
import ./testing/lab { add_sessions, edit_study }

with scenarios, test_tabs

const link = "https://docs.example.com/forms/d/e/1FAIpQLSdK3m9xQw7ZrT2vB8nYcH5uJ0aPeL6sG4iWoE1tXyRbNq7MfA/viewform?usp=sf_link"
const summary = "You will walk through a series of virtual rooms and judge how wide each door is. It takes about an hour with breaks. Please fill in the consent form first:"
const requirements = "Adults with normal or corrected vision, who have not used a headset in the past week. Do not take part if you have epilepsy or migraines, or are pregnant."

test "a long link hides nothing on its study's page, and doesn't widen it" {
  set_time_limit(120s)
  play(() => {
    Cast { rae, vic, doors, .. } = Cast()
    _ = add_sessions(rae, doors, [2, 3, 4, 5, 9, 16])
    for texts in [
      ["{summary} {link}", Text(requirements), "Call 555 0100"],
      [Text(summary), "{requirements} {link}", "Call 555 0100"],
      [Text(summary), Text(requirements), Text(link)],
    ] {
      edit_study(rae, doors, saved => Details {
        ..saved,
        summary: texts[0],
        requirements: texts[1],
        contact: texts[2],
      })

      tab = vic.open_tab("/studies/{doors}")
      for width in [360, 390, 820, 1024, 1280, 1920] {
        tab.resize(width, 800)
        dates = tab.bounding_box(css(".card"))
        for text in texts {
          expect not tab.bounding_box(css("p", text: text)).overlaps(dates)
          expect not tab.overflows_horizontally(css("p", text: text))
        }

        expect not tab.overflows_horizontally(css("html"))
      }
    }
  })
}
