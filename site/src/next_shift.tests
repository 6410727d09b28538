// Opening a file in the form, once Next shift has filled in the cars that were just sent.
import test_tabs { BrowserTab, css }
import ./desk { lane, open_shift, release, score }
import ./rules/samples { with_sheet }

with test_tabs

const headings = "car,place,options,due\n"
const replaced = "The file's sent cars replace those that were filled in from the last shift."

// The form, after a shift that sent only car 1, which has a sunroof.
fn open_next_shift() -> BrowserTab {
  tab = open_shift(with_sheet(headings + "1,A,sunroof,5", lanes: 2), [:release(0, [])])
  tab.click("Next shift")
  tab
}

fn open_file(tab: BrowserTab, name: Str, contents: [u8]) {
  tab.add_file(name, "text/csv", contents)
  tab.type(css("input[type=file]"), name)
}

test "a file goes beneath the sent cars, and a second file replaces only the first" {
  set_time_limit(120s)
  tab = open_next_shift()
  open_file(tab, "first.csv", "car;place;options;due\n9;B;;5")
  open_file(tab, "second.csv", headings + "2,A,sunroof,5")
  expect not tab.is_visible(replaced)
  tab.click("Start shift")
  expect tab.texts(css(".sent b")) == ["1"] and score(tab)[1] == "0 of 1"
  expect lane(tab, "A") == "2" and lane(tab, "B") == ""
  expect tab.has_text(css("#verdict-A"), "Breaches")

  release(tab, "A")
  expect tab.texts(css("dialog figcaption")) == ["Sunroof: 2 in a run of 2. The limit is 1 in 3."]
}

test "a file's own sent cars replace those that were filled in, and the form says so" {
  set_time_limit(120s)
  tab = open_next_shift()
  open_file(tab, "cars.csv", headings + "1,sent,sunroof,\n7,sent,,\n8,sent,,\n2,A,sunroof,5")
  expect tab.is_visible(replaced)
  tab.click("Start shift")
  expect tab.texts(css(".sent b")) == ["1", "7", "8"]
  expect tab.texts(css("#verdict-A")) == ["Within limits"]
}

// What's in a file that's opened. One with no headings leans on those that were filled in.
type Contents = new_cars | no_headings | with_sent_cars | not_text

test "whatever files are opened, the last shift's cars start on the line unless the form says not" {
  set_time_limit(120s)
  files = [Contents.all[each(0..4)], Contents.all[each(0..4)]]
  tab = open_next_shift()
  var line: List<Text> = ["1"], parked: Text? = none
  for at, contents in files {
    (sent, car) = ("{10 + at}", "{20 + at}")
    rows = "\u{feff}Place;car;options;due\r\nA;{car};;5\r\n"
    open_file(tab, "{at}.csv", match contents {
      :new_cars => concat([rows])
      :no_headings => concat(["{car},A,,5"])
      :with_sent_cars => concat([rows, "Sent;{sent}"])
      :not_text => concat([[0xff], rows])
    })

    if contents != :not_text {
      (line, parked) = (if contents == :with_sent_cars { [sent] } else { ["1"] }, car)
    }

    // The warning lasts for as long as the text that it's about.
    tab.click("Early shift")
    tab.click("Our own cars")
    expect tab.is_visible(replaced) == (line != ["1"])
  }

  if parked is none { tab.type("Sheet", tab.value("Sheet") + "2,A,,5") }
  tab.click("Start shift")
  expect tab.texts(css(".sent b")) == line and lane(tab, "A") == (parked else "2")
  expect score(tab)[1] == "0 of 1"
}
