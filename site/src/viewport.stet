// How much room the page has, on the screen or on paper.

// A sheet of A4 is this many pixels wide, between its margins, whatever the window's size.
const paper_width = 717

var window_width = Window.size().0
var is_printing = false

// In pixels, as the style sheets' media queries see it.
pub live width = if @is_printing { paper_width } else { @window_width }

task follow_window {
  loop {
    await Window.wait_for(["resize"])
    @window_width = Window.size().0
  }
}

task follow_printing {
  loop {
    await Window.wait_for(["beforeprint"])
    @is_printing = true
    await Window.wait_for(["afterprint"])
    @is_printing = false
  }
}
