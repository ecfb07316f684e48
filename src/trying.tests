// An applicant tries the suggested widths through the page.
import test_tabs { wait }
import server/scenarios
import ./account { joined }
import ./main { play }
import ./workspace { verdict }
import ./worksheets { application_of, drafted, hall_for }

with scenarios, test_tabs

test "trying a width leaves the measurement as it was" {
  play(() => {
    ann = joined("ann")
    id = drafted(ann, hall_for(200))
    tab = ann.open_tab("/worksheets/{id}")
    tab.click("Try that width")
    expect verdict(tab) == ["Everyone can get out", "200", "200", "0"]
    wait(2s)
    tab.reload()
    expect verdict(tab) == ["20 people can't get out", "200", "180", "20"]
    expect application_of(ann, id).floor == hall_for(200)
  })
}
