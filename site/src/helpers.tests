// Steps and questions that the page's tests share. They go only by what the page has drawn.
import test_tabs { BrowserTab, css, open_tab }

pub fn blank_sheet(browser: Str = "tab") -> BrowserTab {
  tab = open_tab("/", browser: browser)
  tab.click("New")
  tab.click("Blank sheet")
  tab
}

pub fn point_at(tab: BrowserTab, place: (Int, Int)) {
  tab.point_at(css("#sheet"), F64(place.0), F64(place.1))
}

// Presses at the first place, and drags through the others without letting go.
pub fn hold(tab: BrowserTab, places: [(Int, Int)]) {
  point_at(tab, places[0])
  tab.pointer_down()
  for place in places[1..] { point_at(tab, place) }
}

pub fn drag(tab: BrowserTab, places: [(Int, Int)]) {
  hold(tab, places)
  tab.pointer_up()
}

// The numbers in a transform such as "translate(10 20)".
pub fn transform_of(tab: BrowserTab, selector: Str) -> List<F64> {
  transform = tab.attribute(css(selector), "transform") else panic("it has no transform")
  (inside, _) = (transform.cut('(').1 else "").cut(')')
  inside.split(' ').list().map(number => number.to_float() else panic("that isn't a number"))
}

pub fn place_of(tab: BrowserTab, selector: Str) -> (Int, Int) {
  numbers = transform_of(tab, selector)
  (numbers[0].to_int_clamped(), numbers[1].to_int_clamped())
}

pub data DrawnGear { place: (Int, Int), teeth: Int, degrees: F64 }

pub fn gear_count(tab: BrowserTab) -> Int { tab.count(css(".gear")) }

pub fn drawn_gears(tab: BrowserTab) -> List<DrawnGear> {
  List.filled_by(gear_count(tab), i => {
    selector = ".gear:nth-child({i + 1})"
    teeth = tab.attribute(css(selector), "data-teeth") else ""
    DrawnGear {
      place: place_of(tab, selector),
      teeth: teeth.to_int() else panic("it has no teeth"),
      degrees: transform_of(tab, "{selector} > path")[0],
    }
  })
}
