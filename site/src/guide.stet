// Explains the page to someone who has never seen a pollen diagram.
import widgets/dialog
import ./support { Standing }

pub view Guide(on.close) {
  <dialog.Dialog class="guide" aria-labelledby="guide-title" on.close={on.close()}>
    <h2 id="guide-title" tabindex="-1" autofocus>"How to read a pollen core"</h2>
    <p>
      "Every year, pollen settles on a lake and is buried in its mud. So the deeper a sample, the "
      "older the landscape that it records. An invented core loosely follows northwest Europe since "
      "the ice age, and has five dated depths. The ages between dates lie on straight lines, which "
      "carry on past both ends. The page gives them to the nearest ten years, and the older in a tie. "
      "“Download samples” rounds them down to a whole year."
    </p>
    <h3>"The pollen sum"</h3>
    <p>
      "A percentage is a plant's grains out of all the chosen plants' grains. A marsh on the shore "
      "can shed so much that the forest seems to fall, when nothing has happened to it. The number "
      "under a plant's column is the percentage at its right edge."
    </p>
    <h3>"Rare plants"</h3>
    <p>
      "A chosen plant is rare if it's under 2% in every selected sample that isn't hatched, so the "
      "rare plants change with your choices. If there are two or more, “Combine rare plants” adds "
      "them together as one gray curve, one row in the sample's list and the last two columns of "
      "“Download samples”. A line under the diagram names them. They're still counted one by one "
      "for the zones and their scores, the stacked column, the dots and the leading plants. To "
      "leave just one of them out of the sum, untick the box first."
    </p>
    <h3>"Zones"</h3>
    <p>
      "The most alike neighbors are joined, again and again, until the core is one cluster (CONISS, "
      "on square roots). The last few joins are the boundaries. “Automatic” keeps those that explain "
      "more than chance would, by a broken stick test. With only a few plants or samples, chance "
      "often passes that test too. Neighbors with just the same percentages are never parted, so "
      "there may be fewer zones than you ask for."
    </p>
    <h3>"Too few grains"</h3>
    <p>
      "A hatched sample has too few grains of the chosen plants to trust. It takes no part in the "
      "clustering, and then joins the zone of the nearest sample that did, in centimeters. "
      "A boundary with five or more hatched samples in it is unplaced, and is drawn halfway through "
      "them as a double line. No choice can judge it, so it has “?” for a score, and the table says "
      "between which depths it lies."
    </p>
    <h3>"Survival"</h3>
    <p>
      "The core is zoned again by other choices of plants and depths. A boundary survives one if it's "
      "found within a sample of the same place, or two beside hatching. Boundaries are paired off, "
      "nearest first, so one of theirs counts for only one of yours. 5/6 means five of the six "
      "choices that can judge it. A choice can't if it lacks good counts on either side, or if its own "
      "boundary there is unplaced, or is elsewhere in the same hatched stretch. Nor can it if only one "
      "of its plants has grains in its samples, since that plant is 100% throughout. A score shows how "
      "much a boundary depends on your choice, and isn't a probability."
    </p>
    <p>
      "Two choices are repeats if they differ only in plants that have no grains in their selected "
      "samples. Only the first has a vote, and neither has if one is yours. A lane with no vote says "
      "“repeat”, or “yours” if it's exactly your choice. One grain is enough to make a plant count."
    </p>
    <ul>
      for standing in Standing.all { <li><b>"{standing.label}: "</b>"{standing.meaning}."</li> }
    </ul>
    <h3>"On paper, and in high contrast"</h3>
    <p>
      "A printout has all the marks that the screen does, and the whole diagram is shrunk to fit the "
      "paper's width. Close this guide before you print. In a contrast theme, the chosen groups are "
      "ticked, the hatching and the diamonds stay, and the lanes' zones are outlined."
    </p>
    <OwnCore/>
    <footer><button class="primary" on.click={on.close()}>"Back to the core"</button></footer>
  </dialog.Dialog>
}

const example_file = """
  Depth,Age,Sedges,Beech,Oak
  Group,,Marsh plants,Trees,Trees
  0,-50,,,
  0.5,,10,40,70
  38.5,,2,10,
  100,2950,600,108,72
  """

view OwnCore() {
  <h3>"Your own core"</h3>
  <p>"“Open core” reads a CSV file like this one, and “Save core” writes the whole core as one."</p>
  <pre>{example_file}</pre>
  <ul>
    <li>
      "The first row is “Depth”, “Age” and the names of 1 to 60 plants. A name has 1 to 40 "
      "characters, and names have to differ by more than case."
    </li>
    <li>
      "The second is “Group”, an empty cell, and each plant's group: Trees, Shrubs, Herbs, Marsh "
      "plants or Water plants."
    </li>
    <li>
      "Each later row has a depth in centimeters, from 0 to 9999.9, with one decimal at most. At "
      "least two have an age, in whole years from -999 to 999999. Depths and ages both increase."
    </li>
    <li>
      "A row with an age and no counts is only a date. Any other is a sample, in which an empty "
      "count is 0. Counts are whole, and never negative. There are 2 to 300 samples, each with "
      "10,000 grains at most."
    </li>
    <li>
      "Spaces around cells, empty rows, and the case of headings and groups are ignored. Every "
      "other row has as many cells as the first."
    </li>
  </ul>
  <p>
    "Your counts never leave this device. The browser keeps the opened core that was last shown, "
    "and a link to it works only in a browser that keeps the same one."
  </p>
}
