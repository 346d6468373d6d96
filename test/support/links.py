"""Links to the first core, in words, as site/src/helpers/links.tests has them."""

TREES = ["Birch", "Pine", "Elm", "Oak", "Alder"]
PLANTS = TREES + [
    "Hazel", "Juniper", "Heather", "Grasses", "Mugwort", "Cereals", "Sedges", "Bulrush",
    "Pondweed", "Water lily",
]


def choice_of(plants=PLANTS, first=0, last=95, min_grains=100, zones=None):
    flags = "".join("1" if plant in plants else "0" for plant in PLANTS)
    return f"{flags}-{first}-{last}-{min_grains}-{zones or 0}"


def link_to(choice, axis="depth", combines_rare=False, pins=()):
    return "?setup=" + "_".join(["15", f"{axis}-rare" if combines_rare else axis, choice, *pins])
