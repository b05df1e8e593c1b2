// The example in README.md, step by step.
import test_tabs { open_tab }
import server/scenarios { becomes_true }
import ./main { play }
import ./helpers/accounts { join_by_form, sign_in_by_form }
import ./helpers/screens { fill_in_outing, lists, pick_boat, type_wind }

test "in a new school, Isla sails alone in 12 knots and stays ashore in 22"
    with scenarios, test_tabs {
  play(() => {
    office = open_tab("/")
    sign_in_by_form(office, "admin", "a-password")
    office.click("School")
    office.type("New boat type", "Topper")
    office.click("Add")
    office.type("The school's time zone", "Helsinki")
    for target in ["Europe/Helsinki", "Save time zone"] { office.click(target) }

    home = open_tab("/", browser: "private")
    join_by_form(home, "ann")
    home.click("Register a child")
    home.type("Child's full name", "Isla")
    home.type("Strongest wind you allow", "20")
    home.click("Register")

    office.click("Today")
    pick_boat(office, "Enroll: Isla", "Topper")
    type_wind(office, "12")
    expect lists(office) == ["", "Isla", ""]

    for is_second in [false, true] {
      fill_in_outing(office, opener: "Log an outing for Isla", wind: "15")
      if is_second { office.click("This is a different outing") }
      office.click("Save outing")
    }

    expect lists(office) == ["Isla", "", ""]
    type_wind(office, "22")
    expect lists(office) == ["", "", "Isla"]
    reason = "Today's wind of 22 knots is over the parent's limit of 20 knots."
    expect becomes_true(5s, () => home.is_visible(reason))
  })
}
