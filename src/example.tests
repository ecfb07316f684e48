import test_tabs { css, open_tab }
import server/scenarios { checkpoint }
import ./helpers/accounts { mailed_code, sign_in_by_form }
import ./helpers/screens { enter, pick, submit, verdict }
import ./main { play }

test "README.md's example goes as it says, from joining to the approval" with scenarios, test_tabs {
  play(() => {
    (tab, since) = (open_tab("/"), checkpoint())
    tab.click("Create an account")
    tab.type("Email", "ann@example.com")
    tab.type("Name", "Ann")
    tab.type("Password", "another-long-password")
    tab.click("Join")
    tab.type("Code", mailed_code("ann", since))
    tab.click("Join")

    tab.click("Try an example studio")
    expect verdict(tab) == ["53 people can't get out", "301", "248", "53"]
    expect tab.texts(css(".door.danger .number-line")) == ["Door 2", "Exit 3", "Door 7"]
    tab.click("Try that width")
    expect verdict(tab)[0] == "3 people can't get out"
    tab.click("Stop trying")

    for door in ["Exit 3 (Stage door)", "Door 7"] {
      pick(tab, door)
      enter(tab, "Width (in)", "32")
    }

    expect verdict(tab) == ["Everyone can get out", "301", "301", "0"]
    submit(tab)
    tab.click("Sign out")

    sign_in_by_form(tab, "admin", "a-password")
    tab.click("Capacity rule")
    tab.click("Set the rule")
    tab.click(css("nav a[href='/office']"))
    tab.click("Example dance studio")
    tab.click("Approve")
    tab.click("Yes, approve")
    expect tab.has_text(css(".decision"), "Approved by Admin")
  })
}
