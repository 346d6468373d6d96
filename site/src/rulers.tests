// The rulers, and choosing depths and ages on them, read back from the page.
import test_tabs { BrowserTab, css, open_tab }
import ./helpers/links { choice_of, link_to }
import ./invent { invent_core }
import ./setup { first_choice, first_seed }

with test_tabs

fn selection(tab: BrowserTab) -> Text { tab.texts(css("#selection"))[0] }

// Moves the pointer to a fraction of the way down a ruler.
fn point(tab: BrowserTab, ruler: Str, fraction: F64) {
  tab.point_at(css(ruler), 20.0, fraction * tab.bounding_box(css(ruler)).height)
}

fn hold_drag(tab: BrowserTab, ruler: Str, from: F64, to: F64) {
  point(tab, ruler, from)
  tab.pointer_down()
  point(tab, ruler, to)
}

test "the diagram follows a drag along the depths, which can then be slid and cleared" {
  tab = open_tab("/")
  hold_drag(tab, ".by-depth", 24.5 / 96.0, 48.5 / 96.0)
  expect selection(tab).starts_with("192–384 cm")
  expect tab.texts(css(".axis .tick")).first() == "200"
  tab.pointer_up()

  hold_drag(tab, ".by-depth", 36.5 / 96.0, 46.5 / 96.0)
  tab.pointer_up()
  point(tab, ".by-depth", 0.9)
  expect selection(tab).starts_with("272–464 cm")
  expect tab.value("Top depth") == "272"

  tab.click("All depths")
  expect selection(tab).starts_with("0–760 cm") and tab.is_disabled("All depths")
}

test "a drag along the ages selects by age" {
  tab = open_tab("/")
  hold_drag(tab, ".by-age", 0.002, 0.5)
  tab.pointer_up()

  // Halfway is about 7,130 years ago. That's between the datings at 328 cm (4,460 years) and 496 cm
  // (8,220 years), which make the sample at 448 cm 7,145 years old.
  expect selection(tab) == "0–448 cm, 0–7,150 years ago"
}

test "a click selects nothing, and Escape takes back a drag" {
  tab = open_tab("/")
  tab.click(css(".by-depth"))
  expect selection(tab).starts_with("0–760 cm")

  hold_drag(tab, ".by-depth", 0.2, 0.6)
  expect not selection(tab).starts_with("0–760 cm")
  tab.press("escape")
  point(tab, ".by-depth", 0.7)
  tab.pointer_up()
  expect selection(tab).starts_with("0–760 cm")
}

test "a second finger is ignored, and an interrupted touch is taken back" {
  tab = open_tab("/")
  ruler = css(".by-depth")
  height = tab.bounding_box(ruler).height
  tab.finger_down(ruler, 20.0, height * 10.5 / 96.0)
  tab.finger_move(ruler, 20.0, height * 30.5 / 96.0)
  tab.finger_down(ruler, 20.0, height * 0.5, finger: 2)
  tab.finger_move(ruler, 20.0, height * 0.6, finger: 2)
  tab.finger_up(finger: 2)
  expect selection(tab).starts_with("80–240 cm")
  tab.cancel_touch()
  expect selection(tab).starts_with("0–760 cm")
}

test "the slider can narrow the selection to one sample" {
  tab = open_tab("/")
  tab.type("Top depth", "400")
  tab.type("Bottom depth", "400")
  expect selection(tab).starts_with("400 cm")
  expect tab.texts(css(".zone")) == ["A"]
}

test "a whole drag is one step to undo, and one that's taken back is none" {
  tab = open_tab("/")
  hold_drag(tab, ".by-depth", 0.2, 0.6)
  tab.press("escape")
  tab.pointer_up()
  expect tab.is_disabled("Undo")

  hold_drag(tab, ".by-depth", 0.2, 0.4)
  point(tab, ".by-depth", 0.6)
  tab.pointer_up()
  tab.click("Undo")
  expect selection(tab).starts_with("0–760 cm") and tab.is_disabled("Undo")
  expect tab.value("Bottom depth") == "760"
}

test "the ruler's window and the ribbon show the selection" {
  tab = open_tab("/")
  tab.type("Top depth", "192")
  tab.type("Bottom depth", "568")
  expect tab.attribute(css(".by-depth .window"), "style") == "top: 25%; height: 50%;"

  // The edges, at 188 and 572 cm, are 2,200.2 and 10,054.7 years old, on a ruler from -41.4 to
  // 14,295.3.
  expect tab.attribute(css(".band"), "d") == "M0,25L1,15.64V70.42L0,75Z"
}

test "a double click on a ruler selects all depths again" {
  tab = open_tab("/")
  hold_drag(tab, ".by-age", 0.3, 0.7)
  tab.pointer_up()
  expect tab.is_enabled("All depths")
  tab.double_click(css(".by-age"))
  expect tab.is_disabled("All depths")
}

test "a click that slips by a pixel or two selects nothing" {
  tab = open_tab("/")
  hold_drag(tab, ".by-depth", 0.499, 0.501)
  tab.pointer_up()
  expect tab.is_disabled("All depths")
}

test "a selection of three samples can be slid by its middle" {
  tab = open_tab(link_to(choice_of(first: 30, last: 32)))
  hold_drag(tab, ".by-depth", 31.5 / 96.0, 51.5 / 96.0)
  tab.pointer_up()
  expect selection(tab).starts_with("400–416 cm")
}

const first_core = invent_core(first_seed)

// An invented sample of silt has under 50 grains, and any other has hundreds.
const silt = first_core.whole()
  .samples()
  .filter(at => first_core.samples[at].counts.total(first_choice.sum) < 50)

fn expect_pale_silt(tab: BrowserTab) {
  for ruler in [".by-depth", ".by-age"] {
    lightness = List.filled_by(96, sample => {
      fill = tab.attribute(css("{ruler} rect:nth-of-type({sample + 1})"), "fill")
      fill?.cut_last(' ').1?.strip_suffix("%)")?.to_int() else panic("it's an hsl color")
    })

    expect first_core.whole().samples().filter(at => lightness[at] == lightness.max()) == silt
  }
}

test "just the silt is drawn in the palest mud, whatever is chosen" {
  expect silt.size == 4
  tab = open_tab("/")
  expect_pale_silt(tab)

  tab.type("Fewest grains", "10")
  expect tab.is_visible("1 sample with too few grains")
  expect_pale_silt(tab)

  tab.type("Fewest grains", "400")
  tab.click("Marsh plants")
  expect tab.is_visible("14 samples with too few grains")
  expect_pale_silt(tab)
}
