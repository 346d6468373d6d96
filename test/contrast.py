#!/usr/bin/env python3
"""Measures the contrast of the page's pixels, on an ordinary screen and with forced colors, which
Windows' contrast themes turn on."""
import sys

sys.dont_write_bytecode = True
from support.chromium import open_tab
from support.links import PLANTS, TREES, choice_of, link_to

faults = []

# For each match, the best contrast between one of its pixels in two pictures, as WCAG defines it.
COMPARE = """async (selector, ...pictures) => {
  const contexts = await Promise.all(pictures.map(async picture => {
    const bytes = Uint8Array.from(atob(picture), letter => letter.charCodeAt(0))
    const image = await createImageBitmap(new Blob([bytes]))
    const canvas = new OffscreenCanvas(image.width, image.height)
    const context = canvas.getContext("2d", { willReadFrequently: true })
    context.drawImage(image, 0, 0)
    return context
  }))
  const linear = value => value <= 10 ? value / 3294.6 : ((value + 14.025) / 269.025) ** 2.4
  const light = (data, at) =>
    0.05 + 0.2126 * linear(data[at]) + 0.7152 * linear(data[at + 1]) + 0.0722 * linear(data[at + 2])
  return [...document.querySelectorAll(selector)].map(match => {
    const { x, y, width, height } = match.getBoundingClientRect()
    const [one, other] = contexts.map(it => it.getImageData(x, y, width + 1, height + 1).data)
    let best = 1
    for (let at = 0; at < one.length; at += 4) {
      const ratio = light(one, at) / light(other, at)
      best = Math.max(best, ratio, 1 / ratio)
    }
    return best
  })
}"""

STYLE = """rules => {
  const sheet = new CSSStyleSheet()
  sheet.replaceSync(rules)
  document.adoptedStyleSheets = [sheet]
}"""

# Puts each piece of text that's meant to be read in an element of its own, which can be hidden.
WRAP_TEXT = """() => {
  const texts = [...document.querySelectorAll("main *:not(:disabled, option, .sr-only)")]
    .filter(element => element.checkVisibility({ visibilityProperty: true }))
    .flatMap(element => [...element.childNodes])
    .filter(node => node instanceof Text && node.data.trim())
  for (const text of texts) {
    const wrapper = document.createElement("some-text")
    text.replaceWith(wrapper)
    wrapper.append(text)
  }
}"""

# A mark is an empty element with a background. This gives a selector for each kind on the page.
KINDS_OF_MARK = """() => {
  const name = element => element.classList.length ? `.${element.classList[0]}` : element.localName
  const marks = [...document.querySelectorAll(".panel :empty")].filter(element => {
    const { backgroundColor, backgroundImage } = getComputedStyle(element)
    return backgroundColor != "rgba(0, 0, 0, 0)" || backgroundImage != "none"
  })
  return [...new Set(marks.map(
    mark => `${name(mark.parentElement.closest("[class]:not(li)"))} ${name(mark)}`
  ))]
}"""

HIDDEN, NO_BACKGROUND = "visibility: hidden", "background: none !important"


def contrasts(tab, selector, erasure=HIDDEN):
    """How far each match stands out from what's behind it, which shows when it's erased."""
    pictures = []
    for rules in ["", f"{selector} {{ {erasure}; transition: none }}"]:
        # Erasing a diamond would uncover its line, even if the diamond itself couldn't be seen.
        tab.run(STYLE, f".ties {{ {HIDDEN} }} {rules}")
        pictures.append(tab.call("Page.captureScreenshot", optimizeForSpeed=True)["data"])
    tab.run(STYLE, "")
    return tab.run(COMPARE, selector, *pictures)


def hatching_shows_on_your_own_zones(tab, theme):
    # They're much darker than the other lanes', or lighter in the dark theme.
    tab.load(theme=theme)
    found = contrasts(tab, ".present .hatched", NO_BACKGROUND)
    if len(found) != 3 or min(found) < 3:
        faults.append(f"In the ordinary {theme} theme, your lane's hatching has contrasts {found}.")


def the_first_core_can_be_read(tab, theme):
    tab.load(theme=theme, forced_colors="active")
    tab.run("""() => [...document.querySelectorAll(".group")]
      .find(button => button.textContent == "Marsh plants").click()""")
    tab.wait_for(".group[aria-pressed=false]", "Marsh plants")
    tab.run(WRAP_TEXT)

    # The 4 samples with too few grains are in 3 runs.
    for selector, erasure, count, least in [
        (".group some-text", HIDDEN, 5, 4.5),
        (".check-mark svg", HIDDEN, 4, 3),
        (".group[aria-pressed=false] .check-mark svg", HIDDEN, 0, 3),
        (".sparse", NO_BACKGROUND, 3, 3),
        (".grid .hatched", NO_BACKGROUND, 6, 3),
        (".present .hatched", NO_BACKGROUND, 3, 3),
        (".legend :is(.hatched, .dating)", NO_BACKGROUND, 2, 3),
        (".ribbon .dating", NO_BACKGROUND, 5, 3),
    ]:
        found = contrasts(tab, selector, erasure)
        if len(found) != count or any(contrast < least for contrast in found):
            shown = [round(contrast, 1) for contrast in found]
            faults.append(f"In the {theme} theme, the contrasts of {selector} are {shown}.")


def nothing_is_lost(tab, theme):
    # One group is partly chosen and one left out, rare plants are combined, the sample that's
    # shown has too few grains, and there's a pin.
    plants = [plant for plant in PLANTS if plant not in ["Grasses", "Sedges", "Bulrush"]]
    query = link_to(choice_of(plants, first=81, last=95, min_grains=400, zones=3),
                    axis="age", combines_rare=True,
                    pins=[choice_of(TREES, first=8, last=90, min_grains=250, zones=5)])
    tab.load(query, theme)
    ordinary = {selector: contrasts(tab, selector) for selector in tab.run(KINDS_OF_MARK)}
    assert {".track .hatched", ".ribbon .dating", ".swatches i"} <= ordinary.keys(), ordinary.keys()

    # A mark that's pale on purpose, as at one end of the grid's key, may stay so.
    tab.load(query, theme, forced_colors="active")
    for selector, usual in ordinary.items():
        pairs = zip(contrasts(tab, selector), usual, strict=True)
        if any(forced - 1 < (min(contrast, 3) - 1) / 2 for forced, contrast in pairs):
            faults.append(f"In the {theme} theme, {selector} is lost.")

    tab.run(WRAP_TEXT)
    texts = tab.run("() => [...document.querySelectorAll('some-text')].map(it => it.textContent)")
    assert "Too few to trust" in texts and "Rare plants" in texts
    for text, contrast in zip(texts, contrasts(tab, "some-text"), strict=True):
        if contrast < 4.5:
            faults.append(f"In the {theme} theme, “{text}” has a contrast of {contrast:.1f}.")


with open_tab() as tab:
    for theme in ["light", "dark"]:
        hatching_shows_on_your_own_zones(tab, theme)
        the_first_core_can_be_read(tab, theme)
        nothing_is_lost(tab, theme)

sys.exit("\n".join(faults) or None)
