// What the tests press. Keys are text, joined with +, and a letter stands for its own key.
import ../form { Field }

pub const enter = "\r"
pub const escape = "\x1b"
pub const space = " "
pub const tab = "\t"
pub const shift_tab = "\x1b[Z"
pub const clear = "\x15"  // Ctrl-U
pub const up = "\x1b[A"
pub const down = "\x1b[B"
pub const home = "\x1b[H"
pub const end = "\x1b[F"
pub const page_up = "\x1b[5~"
pub const page_down = "\x1b[6~"

pub const plan_tab = "1"
pub const ranking_tab = "2"
pub const promises_tab = "3"
pub const changes_tab = "4"
pub const finished_tab = "5"

// The keys that reach a line or a field depend on the screen. So its name goes between two of these
// marks, and `Screen.press` works the keys out when it gets there.
pub const mark = '\0'

fn going_to(place: Str) -> Text { "{mark}{place}{mark}" }

pub fn selecting(id: Int) -> Text { going_to("#{id}") }

pub fn selecting_period(number: Int) -> Text { going_to("P{number}") }

// Types after whatever the open form's field holds.
pub fn typing(field: Field, text: Str) -> Text { going_to(field.name) + text }

pub fn retyping(field: Field, text: Str) -> Text { typing(field, clear + text) }

// Opens the selected line's form, retypes one field and presses Enter.
pub fn editing(field: Field, text: Str) -> Text { enter + retyping(field, text) + enter }

// The same for the design, build and test days.
pub fn estimating(design: Str, building: Str, testing: Str) -> Text {
  enter
    + retyping(:design, design)
    + retyping(:building, building)
    + retyping(:testing, testing)
    + enter
}

// Types the design, build and test days into a form that has none.
pub fn typing_days(design: Str, building: Str, testing: Str) -> Text {
  typing(:design, design) + typing(:building, building) + typing(:testing, testing)
}

pub fn recording(id: Int, design: Str, building: Str, testing: Str, on: Str? = none) -> Text {
  day = on.map(text => retyping(:worked_on, text)) else ""
  selecting(id) + "w" + day + typing_days(design, building, testing) + enter
}

pub fn adding(title: Str) -> Text { "a" + typing(:title, title) + enter }

// Accepts the next period as it's offered.
pub const adding_period = "n" + enter

pub fn beginning(ids: [Int]) -> Text { ids.map(id => selecting(id) + "b").join("") }

pub fn finding(query: Str) -> Text { "/" + clear + query + enter }
